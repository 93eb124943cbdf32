// A pledge promises one household a yearly sum, and binds the cooperative for five years.
import ./calendar { pledge_term }
import ./dividend { divide, is_fair }
import ./family { household_count }

pub const pledge_step = 100

pub type Yearly = Size where it % pledge_step == 0

// A household's place in the list of them all.
pub type Place = Size where it < household_count

// A yearly sum for each household, in their order.
pub type Pledges = [Yearly; household_count]
pub const no_pledges: Pledges = [0; household_count]

// A pledge runs on for this many years after the one in which it's made.
const later_years = pledge_term - 1

// What one household has coming, at the start of a year. `running` has the yearly sums that it was
// pledged in each of that many past years, the latest first, and `arrears` is what the chest has
// failed to pay.
pub data Owed { running: [Size; later_years] = [0; later_years], arrears: Size = 0 }

pub fn Owed.due(self) -> Int {
  claim result == falls_due(self)

  var due = Int(@arrears)
  for yearly in @running { due += yearly }
  due
}

// This is kept apart from `Owed.due`, which it checks.
pub spec fn falls_due(owed: Owed) -> Int { owed.arrears + owed.running.sum() }

// This year's payment and all the later ones.
pub fn Owed.total(self) -> Int {
  claim result == @arrears + 4 * @running[0] + 3 * @running[1] + 2 * @running[2] + @running[3]

  var total = Int(@arrears)
  for ago, yearly in @running { total += (later_years - ago) * yearly }
  total
}

// What's owed next year. `paid` includes the new pledge's first payment.
pub fn Owed.after(self, pledged: Size, paid: Int) -> Owed {
  require paid <= @due() + pledged
  claim result.total() == @total() + 5 * pledged - paid
  claim result.arrears == falls_due(self) + pledged - paid
  claim result.running[0] == pledged
  claim every ago in 1..4 { result.running[ago] == @running[ago - 1] }

  var running = [pledged; later_years]
  for ago in 1..later_years { running[ago] = @running[ago - 1] }
  Owed { running, arrears: @due() + pledged - paid }
}

// Pays each what it's due, or if the chest can't cover that, shares out all that's in it.
pub fn pay(dues: [Size], chest: Size) -> List<Int> {
  require dues.size > 0
  claim result.size == dues.size and result.sum() == min(dues.sum(), chest)
  claim every i in 0..dues.size { 0 <= result[i] <= dues[i] }
  claim every i in 0..dues.size { is_due_payment(result[i], dues[i], dues.sum(), chest) }

  if dues.sum(due => Int(due)) <= chest { dues.map(due => Int(due)) } else { divide(chest, dues) }
}

// A payment is all that's due, unless the chest is short. Then it's less than a dirham from the
// household's exact part of the chest.
pub spec fn is_due_payment(paid: Int, due: Int, due_to_all: Int, chest: Int) -> Bool {
  if due_to_all <= chest { paid == due } else { is_fair(paid, chest * due, due_to_all) }
}
