// The figures beside the tray.
import ./darkroom
import ./readings { percent_or_dash }

pub view Ledger() {
  live status = darkroom.status

  <dl class="ledger">
    <Entry label="Exposure" figure="{@status.percent_exposed}%"/>
    <Entry
      label="In the developer"
      figure="{@status.seconds / 60}:{(@status.seconds % 60).zero_pad(2)}"
    />
    <Entry label="Fresh developer" figure={@status.tally.fresh.with_commas()}/>
    <Entry label="Spent developer" figure={@status.tally.spent_in_all().with_commas()}/>
    <Entry label="Darkened silver" figure={@status.tally.silver.with_commas()}/>
    <Entry label="Developed" figure={percent_or_dash(@status.tally.percent_developed())}/>
    <Entry label="Stopped" figure="{@status.tally.percent_stopped()}%"/>
  </dl>
}

view Entry(label: Str, figure: Str) {
  <div>
    <dt>{label}</dt>
    <dd>{figure}</dd>
  </div>
}
