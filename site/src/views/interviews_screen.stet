import ./feature_list { FeatureList }
import ./prospect_table { ProspectTable }

pub view InterviewsScreen() {
  <div class="interviews"><ProspectTable/><FeatureList/></div>
}
