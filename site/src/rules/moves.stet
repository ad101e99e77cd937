// Who would choose differently after a change.
import ./choice { Choice, Prospect, bill, cheapest_that_will_do, choose }
import ./ladder { rung }
import ./plans { FeatureId, Plans, Tier }
import ./study { Study }
import ./words { listed, listed_in_full }

pub table Direction | of_one: Str  | of_many: Str {
  up                | "moves up"   | "move up"
  back              | "comes back" | "come back"
  down              | "moves down" | "move down"
  away              | "walks away" | "walk away"
}

pub data Move { key prospect_id: Int, name: Text, from: Choice, to: Choice } where from != to

pub fn Move.direction(self) -> Direction {
  claim (result == :away) == (@from is not none and @to is none)
  claim (result == :back) == (@from is none and @to is not none)

  // Up is to a dearer plan and down is to a cheaper one, whatever the prices.
  claim if @from is not none and @to is not none {
    every plans: Plans {
      (result == :up) == (bill(plans, @to) > bill(plans, @from))
        and (result == :down) == (bill(plans, @to) < bill(plans, @from))
    }
  }

  if @to is none { return :away }
  if @from is none { return :back }
  if rung(@to) > rung(@from) { :up } else { :down }
}

pub spec fn choice_in(study: Study, prospect: Prospect) -> Choice {
  cheapest_that_will_do(study.plans, study.verdicts, prospect)
}

// Whether `move` gives this person's choices in the two studies.
spec fn tells_of(
  move: Move,
  before: Study,
  earlier: Prospect,
  after: Study,
  later: Prospect,
) -> Bool {
  earlier.id == move.prospect_id == later.id
    and move.name == later.name
    and move.from == choice_in(before, earlier)
    and move.to == choice_in(after, later)
}

// Compares two versions of one study. Someone who's in only one of them hasn't moved.
pub fn moves(before: Study, after: Study) -> List<Move> {
  // Everyone who's listed did move, from and to the plans that it says.
  claim every move in result {
    any later in after.prospects {
      any earlier in before.prospects { tells_of(move, before, earlier, after, later) }
    }
  }

  // Nobody who moved is left out, or listed twice.
  claim every later in after.prospects {
    every earlier in before.prospects {
      if earlier.id == later.id and choice_in(before, earlier) != choice_in(after, later) {
        any move in result { tells_of(move, before, earlier, after, later) }
      }
    }
  }

  claim every i in 0..result.size {
    every j in 0..i { result[i].prospect_id != result[j].prospect_id }
  }

  var found = List<Move>()
  for prospect in after.prospects {
    earlier = before.prospects.first_where(other => other.id == prospect.id) else continue
    from = choose(before.plans, before.verdicts, earlier)
    to = choose(after.plans, after.verdicts, prospect)
    if from != to {
      found.push(Move { prospect_id: prospect.id, name: prospect.name, from, to })
    }
  }

  found
}

// For when one study takes another's place. It may be a cofounder's copy, but unrelated studies use
// the same ids, so the name has to match too.
pub fn moves_between_studies(before: Study, after: Study) -> List<Move> {
  moves(before, after).filter(
    move => before.prospects.any(each => each.id == move.prospect_id and each.name == move.name)
  )
}

pub fn supposing(study: Study, id: FeatureId, tier: Tier) -> Study {
  claim if study.features.any(feature => feature.id == id) { result.verdicts.get(id) == tier }
  claim every other: FeatureId {
    other == id or result.verdicts.get(other) == study.verdicts.get(other)
  }

  claim result.plans == study.plans and identical(result.prospects, study.prospects)

  var imagined = copy study
  imagined.place(id, tier)
  imagined
}

pub proof fn a_verdict_moves_only_those_who_need_it(study: Study, id: FeatureId, tier: Tier) {
  claim if supposing(study, id, tier) returns imagined and moves(study, imagined) returns found {
    every move in found {
      any prospect in study.prospects { prospect.id == move.prospect_id and prospect.needs.has(id) }
    }
  }

  // A first verdict can only lift people or lose them, and the cheapest plan moves nobody.
  claim if supposing(study, id, tier) returns imagined and moves(study, imagined) returns found {
    study.verdicts.has(id)
      or every move in found { tier != :low and move.direction() is :up | :away }
  }
}

// Such as "Ada and Bo move up".
pub data Report { key direction: Direction, text: Text }

pub fn reports(moves: [Move], names_everyone: Bool = false) -> List<Report> {
  // There's one report for each way that someone went, and it has the names of those who did.
  claim every direction: Direction {
    result.count(report => report.direction == direction)
      == if moves.any(move => move.direction() == direction) { 1 } else { 0 }
  }

  claim every report in result {
    movers = moves.filter(move => move.direction() == report.direction).map(move => move.name)
    who = if names_everyone { listed_in_full(movers) } else { listed(movers) }
    report.text == "{who} {report.direction.of_one}"
      or report.text == "{who} {report.direction.of_many}"
  }

  var found = List<Report>()
  for direction in Direction.all {
    names = moves.filter(move => move.direction() == direction).map(move => move.name)
    if names.is_empty() { continue }
    verb = if names.size == 1 { direction.of_one } else { direction.of_many }
    who = if names_everyone { listed_in_full(names) } else { listed(names) }
    found.push(Report { direction, text: "{who} {verb}" })
  }

  found
}
