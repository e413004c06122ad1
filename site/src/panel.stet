// The panel beside the table, which takes the trainee through a round.
import widgets/tabs
import ./protect_panel { AcceptedPanel, ProtectPanel, RefusedPanel }
import ./review_panel { ReviewPanel }
import ./spot_panel { SpotPanel }
import ./trainee
import ./verdicts

table Part | label: Str {
  spot     | "1. Spot"
  review   | "2. Review"
  protect  | "3. Protect"
}

live part: Part = match trainee.round.stage {
  :spot => :spot
  :review => :review
  :protect | :repair_checked => :protect
}

// The answers are locked until the marks are in, and the marks from then on.
live locked: List<Int> = if @part == :spot { [1, 2] } else { [0] }

fn go_to(chosen: Part) {
  if chosen == @part { return }
  if chosen == :review { trainee.review() } else { trainee.protect() }
}

pub view Panel() {
  <section class="panel">
    <tabs.Tabs
      id="parts"
      aria-label="Parts of the drill"
      items={Part.all}
      selected={@part}
      disabled={@locked}
      on.select={go_to(value)}
    >
      view label(tab) { {tab.label} }
    </tabs.Tabs>
    <tabs.Panel id="parts" class="panel-body">
      match trainee.round.stage {
        :spot => <SpotPanel/>
        :review => <ReviewPanel/>
        :protect => <ProtectPanel/>
        :repair_checked => if verdicts.is_accepted { <AcceptedPanel/> } else { <RefusedPanel/> }
      }
    </tabs.Panel>
  </section>
}
