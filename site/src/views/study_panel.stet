import icons { Icon }
import uploads
import ../studies

pub view StudyPanel() {
  <section class="panel study">
    <h2>"This study"</h2>
    <p class="muted">
      "It's kept in this browser, and sent nowhere. Save a file to pass it to a cofounder."
    </p>
    <div class="buttons">
      <button class="small" on.click={studies.download()}>
        <Icon name={icons.download}/>"Save a file"
      </button>
      <uploads.FileButton
        class="small"
        accept=".json"
        multiple={false}
        on.files={for file in value { studies.open_file(file) }}
      >
        <Icon name={icons.folder_open}/>"Open a file"
      </uploads.FileButton>
      <button class="small" on.click={studies.start_blank()}>"Start blank"</button>
      <button class="small" on.click={studies.open_example()}>"Load example"</button>
    </div>
  </section>
}
