// The study that the page opens with. The product is a staff scheduler, and everyone is made up.
import ./money { Price }
import ./plans { Plan, Plans }
import ./study { Interview, Study }

const usual_plans = Plans {
  low: Plan { name: "Starter", price: 29 },
  middle: Plan { name: "Team", price: 79 },
  top: Plan { name: "Business", price: 199 },
}

table Wish  | title: Str           | summary: Str {
  swaps     | "Shift swaps"        | "Staff trade shifts among themselves."
  texts     | "Text reminders"     | "A message goes out before each shift."
  clock     | "Time clock"         | "People clock in and out on a tablet."
  payroll   | "Payroll export"     | "Hours go to payroll without retyping."
  costs     | "Labor cost reports" | "What each day's schedule costs in wages."
  sites     | "Multiple locations" | "One account runs several sites."
  approvals | "Manager approvals"  | "A change waits until a manager signs it off."
  api       | "API access"         | "Other software can read and write the schedule."
  sso       | "Single sign-on"     | "Staff log in with their company account."
  audit     | "Audit log"          | "A record of who changed what, and when."
  autofill  | "Auto-scheduling"    | "The week fills itself in from availability."
  phone     | "Phone support"      | "A person picks up when something goes wrong."
}

table Person | company: Str        | budget: Price | quote: Str {
  ingrid     | "Fjord Hotels"      | 320           | "If IT can't sign it off, the price doesn't matter."
  marcus     | "Brightside Care"   | 260           | "Inspectors ask who was on duty, and who said so."
  priya      | "Lotus Dental"      | 220           | "Five clinics, five spreadsheets. Make it one."
  tomas      | "Rapido Couriers"   | 200           | "Dispatch has to know who's working without asking."
  wen        | "Golden Wok"        | 140           | "I find out on the 30th what I overspent on the 3rd."
  hannah     | "Peak Climbing"     | 110           | "The schedule takes my whole Sunday."
  omar       | "Corner Pharmacy"   | 90            | "We're small, but the regulator doesn't care."
  grace      | "Acorns Nursery"    | 80            | "One no-show and I'm turning parents away."
  leo        | "Ferment Taproom"   | 55            | "It has to cost less than a keg."
  aiko       | "Paper Crane Books" | 40            | "I just want the group chat to stop."
  dev        | "Pixel Arcade"      | 35            | "Give me an API and I'll build the rest myself."
  rosa       | "Rosa's Bakery"     | 30            | "At four in the morning I'm not reading a manual."
}

table wishes_of(person: Person) -> List<Wish> {
  :ingrid => [:sso, :sites, :payroll, :audit]
  :marcus => [:audit, :approvals, :texts, :sites]
  :priya  => [:sso, :sites, :clock]
  :tomas  => [:api, :clock, :autofill]
  :wen    => [:sites, :costs, :payroll, :clock]
  :hannah => [:autofill, :swaps, :payroll, :approvals]
  :omar   => [:audit, :clock]
  :grace  => [:approvals, :texts, :phone]
  :leo    => [:swaps, :costs, :clock]
  :aiko   => [:swaps, :texts]
  :dev    => [:api, :swaps]
  :rosa   => [:texts, :phone]
}

pub fn example() -> Study {
  var study = Study(usual_plans)
  for wish in Wish.all {
    study.add_feature(wish.title, wish.summary) catch _ { panic("the titles all differ") }
  }

  for person in Person.all {
    study.record(Interview {
      name: "{person.name[..1].upper_ascii()}{person.name[1..]}",
      company: person.company,
      quote: person.quote,
      budget: person.budget,
      needs: wishes_of(person).map(wish => Text(wish.title)),
    })
  }

  study
}

// Whether anything that someone typed or set would go if `next` took this study's place.
// Verdicts on the example are only practice, so they don't count.
pub fn would_lose_work(study: Study, next: Study) -> Bool {
  made_up = example()
  (not study.prospects.is_empty() and study.prospects != made_up.prospects)
    or study.features.any(feature => not made_up.features.has(feature))
    or (study.plans != made_up.plans and study.plans != next.plans)
    or (study.cushion != made_up.cushion and study.cushion != next.cushion)
    or (study.kept != made_up.kept and study.kept != next.kept)
}
