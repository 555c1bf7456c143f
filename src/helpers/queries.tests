// What the server says to someone, by the calls that the page makes.
import server/scenarios { TestClient }
import ../../share/fault { Fault }
import ../../share/load { Load }
import ../board
import ../holds
import ../load_corrections { Details }
import ../load_file
import ../recalls
import ../tracing

pub fn load_of(viewer: TestClient, number: Int) -> Load {
  viewer.send(Server.load_file.open(number)).load
}

pub fn details_of(viewer: TestClient, number: Int) -> Details {
  viewer.send(Server.load_file.open(number)).history.facts
}

// A fault as it was saved, which has its exact end.
pub fn report_of(viewer: TestClient, number: Int) -> Fault {
  viewer.send(Server.tracing.fault_file(number)).history.facts
}

// The loads in the tunnel, from the first compartment on.
pub fn numbers_inside(viewer: TestClient) -> List<Int> {
  viewer.send(Server.board.compartments()).filter_map(load => load?.number)
}

pub fn held_numbers(viewer: TestClient) -> List<Int> {
  viewer.send(Server.holds.held()).map(load => load.number)
}

pub fn recalled(viewer: TestClient) -> List<Int> {
  viewer.send(Server.recalls.all()).map(recall => recall.load.number)
}
