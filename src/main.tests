// The fixtures for the tests in command/, which run the real main, and the real Python module, on a
// simulated machine.
import server/scenarios { CommandResult }
import ./samples { header }

pub const north = "North,Leeds,Bolts,2026-12-01,A-1,1200,1234.50\n"
pub const south = "South,Hove,Nuts,2026-12-09,A-2,-1,-0.05\n"
pub const refund = "North,Leeds,Bolts,2026-12-09,CRN-0017,-50,-51.44\n"
pub const padlocks = "South,Brighton,Padlocks,2026-12-18,INV-1007,6,143.94\n"

pub const nine_sales = """
  North,Leeds,Bolts,2026-12-01,INV-1001,1200,1234.50
  South,Brighton,"Hinges, brass",2026-12-02,INV-1002,40,318.00
  North,York,Nuts,2026-12-02,INV-1003,5000,425.00
  North,Leeds,Washers,2026-12-04,INV-1004,800,64.80
  North,Leeds,Bolts,2026-12-09,CRN-0017,-50,-51.44
  South,Brighton,"Hinges, brass",2026-12-11,INV-1005,12,95.40
  North,York,Nuts,2026-12-15,INV-1006,250,21.25
  South,Brighton,Padlocks,2026-12-18,INV-1007,6,143.94
  North,York,Nuts,2026-12-22,INV-1008,1000,85.00

  """

pub fn norwich(sale_count: Int) -> Text {
  var rows = ""
  for n in 1..=sale_count {
    rows.add("East,Norwich,Bolts,2026-12-0{n},INV-{n},{n},{n}0.25\n")
  }

  rows
}

pub fn with_tool(scene: fn()) {
  scenarios.run(main, autostart: false, files: [("sales.csv", header + south + north)], scene)
}

pub fn refusal(exit_code: u8, messages: [Text]) -> CommandResult {
  CommandResult { exit_code, stderr: messages.map(message => "salesreport: {message}\n").join("") }
}
