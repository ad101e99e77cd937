// Who would choose differently after a change.
import ./choice { Choice, choose }
import ./ladder { rung }
import ./plans { FeatureId, Tier }
import ./study { Study }
import ./words { listed }

pub table Direction | of_one: Str  | of_many: Str {
  up                | "moves up"   | "move up"
  back              | "comes back" | "come back"
  down              | "moves down" | "move down"
  away              | "walks away" | "walk away"
}

pub data Move { key prospect_id: Int, name: Text, from: Choice, to: Choice } where from != to

pub fn Move.direction(self) -> Direction {
  if @to is none { return :away }
  if @from is none { return :back }
  if rung(@to) > rung(@from) { :up } else { :down }
}

// Someone who's in only one of the two studies hasn't moved. Unrelated studies use the same ids, so
// the name has to match too.
pub fn moves(before: Study, after: Study) -> List<Move> {
  var found = List<Move>()
  for prospect in after.prospects {
    earlier = before.prospects.first_where(
      other => other.id == prospect.id and other.name == prospect.name
    ) else continue
    from = choose(before.plans, before.verdicts, earlier)
    to = choose(after.plans, after.verdicts, prospect)
    if from != to {
      found.push(Move { prospect_id: prospect.id, name: prospect.name, from, to })
    }
  }

  found
}

pub fn supposing(study: Study, id: FeatureId, tier: Tier) -> Study {
  claim if study.features.any(feature => feature.id == id) { result.verdicts.get(id) == tier }
  claim every other: FeatureId {
    other == id or result.verdicts.get(other) == study.verdicts.get(other)
  }

  claim result.plans == study.plans and identical(result.prospects, study.prospects)

  var imagined = copy study
  imagined.place(id, tier)
  imagined
}

// Such as "Ada and Bo move up".
pub data Report { key direction: Direction, text: Text }

pub fn reports(moves: [Move]) -> List<Report> {
  var found = List<Report>()
  for direction in Direction.all {
    names = moves.filter(move => move.direction() == direction).map(move => move.name)
    if names.is_empty() { continue }
    verb = if names.size == 1 { direction.of_one } else { direction.of_many }
    found.push(Report { direction, text: "{listed(names)} {verb}" })
  }

  found
}
