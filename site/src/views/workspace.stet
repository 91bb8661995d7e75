// The tabs of an open trial.
import widgets/tabs
import ../rules/harvest { Harvest }
import ../rules/plan { Spot }
import ../rules/report
import ../session
import ./field { Field }
import ./inspector { Inspector }
import ./repair_list { RepairList }
import ./skipped_passes { SkippedPasses }
import ./tape { Tape }
import ./weighings { Weighings }
import ./worklist { Worklist }
import ./yields { Yields }

table Tab   | label: Str {
  field     | "Field"
  weighings | "Weighings"
  yields    | "Yields"
}

pub view Workspace(harvest: Harvest) {
  var tab = Tab.field

  fn show(spot: Spot) {
    session.choose(spot)
    @tab = :field
  }

  <div class="tab-bar">
    <tabs.Tabs
      id="views"
      aria-label="Views"
      items={Tab.all}
      selected={@tab}
      on.select={@tab = value}
    >
      view label(choice) { {choice.label} }
    </tabs.Tabs>
    <Progress harvest={harvest}/>
  </div>
  <tabs.Panel id="views">
    match @tab {
      :field => <Workbench harvest={harvest} on.finish={@tab = :yields}/>
      :weighings => <Weighings harvest={harvest} on.show={show(value)}/>
      :yields => <Yields harvest={harvest} level={session.trial.level}/>
    }
  </tabs.Panel>
}

view Progress(harvest: Harvest) {
  live tally = report.tally(harvest)

  <div class="progress">
    <span role="status">
      "{@tally.used} of {@tally.plots()} plots have yields"
      if @tally.held > 0 { " · {@tally.held} held back" }
      if @tally.missing > 0 { " · {@tally.missing} missing" }
    </span>
    <progress
      aria-label="Plots that are settled"
      value={@tally.plots() - @tally.held}
      max={@tally.plots()}
    ></progress>
  </div>
}

view Workbench(harvest: Harvest, on.finish) {
  <div class="workbench">
    <div class="stack">
      <Field harvest={harvest}/>
      <Tape harvest={harvest}/>
    </div>
    <aside class="stack">
      <Inspector harvest={harvest}/>
      <SkippedPasses harvest={harvest}/>
      <Worklist harvest={harvest} on.finish={on.finish()}/>
      <RepairList harvest={harvest}/>
    </aside>
  </div>
}
