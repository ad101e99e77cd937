import icons { Icon }
import unicode
import widgets/toasts
import ../rules/names { read_name }
import ../rules/study { Feature, NameTaken }
import ../session
import ./form_dialog { FormDialog, Problem }

type Editing = nothing | newcomer | feature(Feature)

pub view FeatureList() {
  var editing = Editing.nothing
  live features = session.study.features.sorted_by(feature => unicode.lower(feature.name))

  <section class="panel features">
    <header class="section-head">
      <h2>{@features.size.with_noun("feature", "features")}</h2>
      <button aria-label="Add a feature" on.click={@editing = :newcomer}>
        <Icon name={icons.plus}/>"Add"
      </button>
    </header>
    if @features.is_empty() {
      <p class="muted">"Each need that you write down becomes a feature to place."</p>
    }
    <ul class="list">
      for feature in @features {
        needers = session.study.prospects.count(prospect => prospect.needs.has(feature.id))
        <li>
          <div>"{feature.name} " <small>"Needed by {needers}"</small></div>
          <button
            class="ghost icon small"
            aria-label="Edit {feature.name}"
            on.click={@editing = :feature(feature)}
          >
            <Icon name={icons.pencil}/>
          </button>
        </li>
      }
    </ul>
  </section>
  match @editing {
    :nothing => {}
    :newcomer => <FeatureForm key="new" feature={none} on.close={@editing = :nothing}/>
    :feature(feature) => <FeatureForm
      key={feature.id}
      feature={feature}
      on.close={@editing = :nothing}
    />
  }
}

view FeatureForm(feature: Feature?, on.close) {
  var name: Text = feature?.name else ""
  var summary: Text = feature?.summary else ""
  var problem = ""
  title = if feature is none { "New feature" } else { "Edit feature" }

  fn save() {
    new_summary = unicode.trim(@summary)
    new_name = read_name(@name, offered: [feature?.name else ""]) else {
      @problem = "Give the feature a name."
      return
    }

    {
      match feature {
        some(known) => session.revise_feature(known, new_name, new_summary)
        none => session.add_feature(new_name, new_summary)
      }

      on.close()
    } catch refusal {
      @problem = match refusal {
        NameTaken(_) => "There's already a feature with that name."
        session.Outdated(outdated) => outdated.message
      }
    }
  }

  fn remove(known: Feature) {
    session.remove_feature(known) catch session.Outdated(outdated) {
      @problem = outdated.message
      return
    }

    toasts.show("{known.name} was taken off everyone's needs. Undo brings it back.")
    on.close()
  }

  <FormDialog title={title} entries={(@name, @summary)} on.close={on.close()}>
    <form on.submit={save()}>
      <label>"Name" <input autofocus maxlength="60" value={edit @name}/></label>
      <label>
        "What it does" <input maxlength="120" placeholder="Optional" value={edit @summary}/>
      </label>
      <Problem message={@problem}/>
      <footer>
        if feature is some(known) {
          <button type="button" class="ghost danger apart" on.click={remove(known)}>
            "Remove"
          </button>
        }
        <button type="button" on.click={on.close()}>"Cancel"</button>
        <button class="primary">"Save"</button>
      </footer>
    </form>
  </FormDialog>
}
