// Sales for other modules' tests.
import time
import ./sales { Sale }

pub const december = time.YearMonth { year: 2026, month: 12 }
pub const header = "region,branch,product,date,invoice,quantity,amount\n"

pub fn from_csv(rows: Str) -> List<Sale> { sales.parse("{header}{rows}", december) }
