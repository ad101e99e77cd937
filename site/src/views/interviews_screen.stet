import ./prospect_table { ProspectTable }

pub view InterviewsScreen() {
  <div class="interviews"><ProspectTable/></div>
}
