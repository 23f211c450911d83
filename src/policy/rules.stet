// What a finance team writes in a policy.
part of policy

pub type Clause = Text where not it.is_blank(), "can't be blank"

// A night counts as the day on which it begins. A purchase is one day's spending at one merchant.
pub type Period = day | purchase

// The most that one person may spend on a category. With no city or grade, it's for all of them.
pub data Limit {
  clause: Clause,
  category: Name,
  city: Name? = none,
  grade: Name? = none,
  amount: Money,
  per: Period = :day,
  approver: Name? = none,  // who may approve spending more, if anyone
  from: Date? = none,      // the first and last days on which the limit exists
  until: Date? = none,
}

fn Limit.span(self) -> Span { Span { from: @from, until: @until } }

fn Limit.place(self) -> City? { City(try @city) }

pub data Ban { clause: Clause, category: Name }

// The receipt itself, or an approval by a role such as "manager".
pub type Evidence = receipt | approval(Name)

pub Evidence is Json

Evidence is Shown {
  fn text(self) -> Text {
    match self {
      :receipt => "the receipt"
      :approval(role) => "approval by {role}"
    }
  }
}

// A purchase of more than `above` needs evidence. With a category, only that part of the purchase
// counts, and only that part waits.
pub data Threshold { clause: Clause, category: Name? = none, above: Money, needs: Evidence }

// The clause for spending that no limit covers.
pub data Unlisted { clause: Clause, approver: Name? = none }

// The clause by which a meal that two employees both claim needs an approval.
pub data Duplicates { clause: Clause, approver: Name }

// Someone has an entry for each grade that they've had. Outside those dates, they're a guest.
pub data Employee { name: Name, grade: Name, from: Date? = none, until: Date? = none }

fn Employee.span(self) -> Span { Span { from: @from, until: @until } }

const guest_grade = Name("guest")
const usual_meals: List<Name> = [Name("meals")]
const usual_rooms: List<Name> = [Name("lodging")]

// A policy as the finance team writes it.
pub data Rules {
  employees: List<Employee>,
  limits: List<Limit>,
  unlisted: Unlisted,
  forbidden: List<Ban> = [],
  thresholds: List<Threshold> = [],
  duplicates: Duplicates? = none,
  meal_categories: List<Name> = usual_meals,  // shared among those who ate
  room_categories: List<Name> = usual_rooms,  // spread over a stay's nights
  max_nights: Size = 366,                     // the longest stay on one bill
}

pub Rules is Json
