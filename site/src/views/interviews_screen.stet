import ./feature_list { FeatureList }
import ./prospect_table { ProspectTable }
import ./study_panel { StudyPanel }

pub view InterviewsScreen() {
  <div class="interviews"><ProspectTable/><div class="side"><StudyPanel/><FeatureList/></div></div>
}
