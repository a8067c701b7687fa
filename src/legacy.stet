// Calls the older module, legacy/sales_report.py. legacy.py answers the port.
import time
import ./paging { PageLength }
import ./sales { Sale }

pub data Unreadable { reason: Text }

// These have no time limit, since they only compute, and nothing else has to run meanwhile.
pub port Legacy {
  print_report(month: time.YearMonth, sales: [Sale], page_length: PageLength) readonly -> Text
  extract(report: Str) readonly -> List<Sale> fails Unreadable
}
