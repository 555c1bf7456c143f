// The linen that has to come back, by the customer that it was delivered to.
import ../../src/account
import ../../src/recalls
import ./layout { Shell }
import ./recall_list { RecallList }
import ./returning { ReturnDialog, return_desk }

view RecallsScreen() at "/recalls" in Shell {
  live me = await Server.account.me()
  live found = await Server.recalls.all()
  live desk = return_desk(@me.duties)

  <title>"To recall"</title>
  <main class="flow">
    <hgroup>
      <h1>"To recall"</h1>
      <p>
        "These are away, and are held or waiting for a rewash. Mark each returned once it's back."
      </p>
    </hgroup>
    if @found.is_empty() { <p class="empty">"Nothing is to recall."</p> }
    <RecallList recalls={@found} desk={@desk}/>
  </main>
  <ReturnDialog desk={@desk}/>
}
