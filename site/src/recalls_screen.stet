// The linen that has to come back, by the customer that it was delivered to.
import ../../src/account
import ../../src/recalls
import ./layout { Shell }
import ./recall_list { RecallList }
import ./returning { ReturnDialog, Returning, begin_return }

view RecallsScreen() at "/recalls" in Shell {
  live me = await Server.account.me()
  live found = await Server.recalls.all()
  var returning: Returning? = none

  <title>"To recall"</title>
  <main class="flow">
    <hgroup>
      <h1>"To recall"</h1>
      <p>
        "These are away, and are held or waiting for a rewash. Mark each returned once it's back."
      </p>
    </hgroup>
    if @found.is_empty() { <p class="empty">"Nothing is to recall."</p> }
    <RecallList
      recalls={@found}
      may_deliver={@me.duties.has(:deliver)}
      on.mark={@returning = await begin_return(value.load.number, value.delivery, @me.duties)}
    />
  </main>
  if @returning is some(returning) {
    <ReturnDialog returning={returning} on.close={@returning = none}/>
  }
}
