import ./helpers { three_plans }
import ./names { Name }

type Who = ada | bo
type Need = sso | api
type Style = plain | capitals | spaced
data Line { who: Who, is_rich: Bool, needs: List<(Need, Style)>, style: Style }

fn written(word: Str, style: Style) -> Name {
  match style {
    :plain => "{word} x"
    :capitals => "{word.upper_ascii()} X"
    :spaced => "{word}\u{a0} x"
  }
}

fn interview_for(line: Line) -> Interview {
  Interview {
    name: written(line.who.name, line.style),
    budget: if line.is_rich { 100 } else { 99.99 },
    needs: line.needs.map(((need, style)) => written(need.name, style)),
  }
}

// What a line says, however it's written.
fn meaning(line: Line) -> (Who, Bool, List<Bool>) {
  (line.who, line.is_rich, Need.all.map(need => line.needs.any(each => each.0 == need)))
}

test "over any number of pastes, each different line is added once" (pastes: List<List<Line>>) {
  var study = Study(three_plans), kept = List<Line>()
  for lines in pastes {
    var expected = Outcome {}
    for line in lines {
      name = interview_for(line).name
      if kept.any(other => meaning(other) == meaning(line)) {
        expected.left_out.push(name)
        continue
      }

      if kept.any(other => other.who == line.who) { expected.namesakes.push(name) }
      expected.added.push(name)
      kept.push(line)
    }

    intake = take_in(study, lines.map(interview_for))
    expect intake.outcome == expected
    study = intake.study
    expect study.prospects.map(prospect => (prospect.name, prospect.budget))
      == kept.map(interview_for).map(interview => (Text(interview.name), interview.budget))
  }
}
