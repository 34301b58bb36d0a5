import widgets/dialog
import widgets/tooltips
import ./answer { Answer, Balance, EndedForecast, HighRiver, NoPlan, OwnInflow }
import ./forecast_box { ForecastBox }
import ./forecast_chart { ForecastChart }
import ./inputs { RiverFields, WetlandFields }
import ./lesson { Lesson }
import ./player { Player }
import ./press { WatchedMain }
import ./schedule_table { ScheduleTable }
import ./state
import ./stretch_list { StretchList }
import ./toolbar { Toolbar }
import ./working { Working }

// No handler can offer a file except through the one function that checks the entries and verdict.
claim never uses Files.download except [schedule_table.download]

view Page() {
  <WatchedMain class="page">
    <header class="masthead">
      <hgroup>
        <h1>"Water for the Wetland"</h1>
        <p>"Start with what the wetland needs, and work upstream to the dam."</p>
      </hgroup>
      <Toolbar/>
    </header>
    <section id="overview" class="panel overview" tabindex="-1" aria-label="The answer">
      if state.is_save_unreadable {
        <p class="alert warning">
          "Your saved entries couldn't be read, so this is an example river, and not yours."
        </p>
      }
      if state.plan is some(plan) { <Answer plan={plan}/> } else { <NoPlan/> }
      <EndedForecast/>
      <HighRiver/>
      if state.plan is some(plan) {
        <Player plan={plan}/>
        <Balance total={plan.total}/>
      }
      if state.outlook.has_forecast() {
        <OwnInflow/>
        <ForecastChart/>
      }
    </section>
    <div class="entries">
      <WetlandFields/>
      <RiverFields/>
      <ForecastBox/>
      <StretchList/>
    </div>
    if state.plan is some(plan) {
      <div class="details">
        if not state.options.is_empty() { <Lesson plan={plan}/> }
        <Working plan={plan}/>
        <ScheduleTable plan={plan}/>
        <small class="muted">
          "This is a simple model for planning. The pulse is delayed and shrinks, but doesn't spread out as a real one does, and "
          if state.outlook.has_forecast() {
            "nor does a rise, which travels with the water. The losses are the same every day."
          } else {
            "the existing flow and the losses are the same every day."
          }
          " The example rivers are made up."
        </small>
      </div>
    }
    <dialog.ConfirmDialog/>
    <tooltips.Tooltips/>
  </WatchedMain>
}
