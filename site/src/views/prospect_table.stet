import fields
import icons { Icon }
import extra/data_table
import ../rules/choice { Prospect }
import ../rules/ladder { Standing, rung }
import ../rules/money { Price }
import ../rules/reasons { stance }
import ../rules/study { Transcript }
import ../rules/words { dollars }
import ../session
import ./interview_form { InterviewForm }
import ./parts { FeatureTag, tier_name }
import ./paste_form { PasteForm }

// These are what the table sorts and searches by.
data Row { id: Int, name: Text, company: Text, budget: Price, needs: Text, rung: Int }

Row is fields.Fields

fn row_for(standing: Standing) -> Row {
  Prospect { id, name, company, budget, .. } = standing.prospect
  needs = session.study.needs_of(standing.prospect).map(need => need.name).join(", ")
  Row { id, name, company, budget, needs, rung: rung(standing.outlook.likely) }
}

type Editing = nobody | newcomer | several | prospect(Transcript)

pub view ProspectTable() {
  var editing = Editing.nobody
  live columns = [
    data_table.column("name", "Prospect", cell_class: "wrap", also_shows: ["company"]),
    data_table.column("budget", "Would pay"),
    data_table.column("needs", "Needs", sortable: false, cell_class: "wrap"),
    data_table.column("rung", "Choice", searchable: false),
    data_table.actions_column("Edit"),
  ]
  live rows = session.ladder.map(standing => row_for(standing))
  live table = data_table.table(@rows, row => "{row.id}", @columns, default_sort: "-budget")

  <section class="panel prospects">
    <header class="section-head">
      <h2>{@rows.size.with_noun("interview", "interviews")}</h2>
      <data_table.Search table={@table} label="Search interviews"/>
      <button on.click={@editing = :several}>
        <Icon name={icons.clipboard_paste}/>"Paste notes"
      </button>
      <button class="primary" on.click={@editing = :newcomer}>
        <Icon name={icons.plus}/>"Add an interview"
      </button>
    </header>
    <data_table.Table
      table={@table}
      label="Interviews"
      empty="Add what each prospect needs, and the most that they'd pay."
    >
      view cell(row, field) {
        standing = session.ladder.first_where(each => each.prospect.id == row.id) else return
        <Cell
          standing={standing}
          field={field}
          on.edit={@editing = :prospect(session.study.transcript(standing.prospect))}
        />
      }
    </data_table.Table>
    if @table.page_count > 1 { <data_table.Footer table={@table}/> }
  </section>
  match @editing {
    :nobody => {}
    :several => <PasteForm on.close={@editing = :nobody}/>
    :newcomer => <InterviewForm key="new" seen={none} on.close={@editing = :nobody}/>
    :prospect(seen) => <InterviewForm
      key={seen.prospect.id}
      seen={seen}
      on.close={@editing = :nobody}
    />
  }
}

view Cell(standing: Standing, field: Str, on.edit) {
  prospect = standing.prospect

  match field {
    "name" => <span class="who"><b>{prospect.name}</b>" " <small>{prospect.company}</small></span>
    "budget" => "{dollars(prospect.budget)}"
    "needs" => <span class="tags">
      for need in session.study.needs_of(prospect) { <FeatureTag feature={need}/> }
    </span>
    "rung" => <span class="stance tier-{tier_name(standing.outlook.likely)}">
      {stance(session.study, standing)}
    </span>
    else => <button class="ghost icon small" aria-label="Edit {prospect.name}" on.click={on.edit()}>
      <Icon name={icons.pencil}/>
    </button>
  }
}
