// The team's report: who is ready for the phones, and what the others overlook.
import avatar { Avatar }
import browser
import icons { Icon }
import router
import uploads { FileButton }
import extra/data_table
import ../rules/agents { Tally }
import ../rules/coaching { calls_per_topic, topic_scores }
import ../rules/hinges { picks_per_line }
import ../rules/readiness { Status }
import ../rules/roster { Row }
import ../rules/syllabus { Syllabus }
import ../state/clock
import ../state/handover
import ../state/homes
import ../state/sample_agents
import ../state/saved_records
import ../state/team
import ./receipts { Receipts }
import ./record { AgentRecord }
import ./standing { StatusBadge }

pub view Report(plan: Syllabus) {
  live rows =
    team.members.map(agent => Row.of(agent, plan, clock.now)).sorted_by(row => Int(row.status))

  fn download() {
    clock.catch_up()
    Files.download(File([roster.to_csv(@rows, plan, clock.now, clock.local_text)], "readiness.csv"))
  }

  <header>
    <hgroup><h1>"Who's ready for the phones"</h1><p>{plan.recall.product}</p></hgroup>
    if sample_agents.are_on_team {
      <button class="ghost" on.click={sample_agents.remove()}>"Remove the sample team"</button>
    }
    <FileButton accept=".json" on.files={handover.add_files(value)}>
      <Icon name={icons.folder_open}/>"Add results"
    </FileButton>
    if handover.has_results {
      <button on.click={handover.download_all()}>
        <Icon name={icons.download}/>"Download results"
      </button>
    }
    if not @rows.is_empty() {
      <button on.click={download()}><Icon name={icons.download}/>"Download CSV"</button>
    }
  </header>
  if not saved_records.unreadable_keys.is_empty() {
    <p class="alert danger" role="alert">
      "Some records couldn't be read: {saved_records.unreadable_keys.map(key => homes.shown_name_at(key)).join(", ")}. Their answers no longer count, so those agents may have to start again when they next sign in."
    </p>
  }
  <Receipts/>
  if @rows.is_empty() {
    <div class="panel nobody">
      <Icon name={icons.headset}/>
      <h2>"Nobody is on the team yet"</h2>
      <p>
        "Agents appear here once they start the drill, or once you add their results from other desks. To see how it looks, let five made-up agents take the drill."
      </p>
      <button class="primary" on.click={sample_agents.add(plan)}>"Add a sample team"</button>
    </div>
  } else {
    <dl class="totals">
      for status in Status.all {
        <div class="panel total-{status.name}">
          <dt class="kicker">{status.label}</dt>
          <dd>"{@rows.count(row => row.status == status)}"</dd>
        </div>
      }
    </dl>
    <TeamTable rows={@rows} plan={plan}/>
  }
  <WhatReadyMeans plan={plan}/>
  if router.query("agent") is some(name) and team.member_called(name) is some(agent) {
    <AgentRecord
      key={agent.original_name}
      agent={agent}
      plan={plan}
      on.close={close_record()}
      on.rename={router.replace("?screen=team&agent={value}")}
      on.remove={
        team.remove(agent.shown_name())
        close_record()
      }
    />
  }
}

fn close_record() { router.return_to("?screen=team") }

view TeamTable(rows: List<Row>, plan: Syllabus) {
  live topic_columns = List.filled_by(plan.topics().size, at => {
    data_table.column(
      "topic-{at}",
      plan.topics()[at].name(plan.recall),
      cell_class: "wide-only",
      has_data: false,
    )
  })

  live columns = [
    data_table.column("name", "Agent"),
    data_table.column("status", "Status", cell_class: "card-top"),
    data_table.column("checks_passed", "Checks"),
    data_table.column("last_call", "Last call"),
    data_table.column("overlooks", "Overlooks", cell_class: "wrap"),
  ] + @topic_columns
  live table = data_table.table(rows, row => row.name, @columns, default_sort: "status")
  live scores = Map.of(team.members, agent => (agent.shown_name(), topic_scores(agent, plan)))

  <div class="panel">
    <data_table.Table table={@table} label="Agents">
      view cell(row, field) {
        if @topic_columns.find_where(column => column.field == field) is some(at) {
          if @scores.get(row.name)?.get(at) is some(score) { <Heat tally={score.tally}/> }
        } else {
          match field {
            "name" => <a
              class="agent row-link"
              aria-label={row.name}
              href="?screen=team&agent={row.name}"
            >
              <Avatar name={row.name}/><b>{row.name}</b>
            </a>
            "status" => <StatusBadge status={row.status}/>
            "checks_passed" => <span class="checks">
              "{row.checks_passed} of {plan.checks.size}"
            </span>
            "last_call" => <span class="last-call">
              if row.last_call is some(at) { {clock.local_text(at)} }
            </span>
            else => <span class="overlooks">{row.overlooks}</span>
          }
        }
      }
    </data_table.Table>
    if @table.page_count > 1 { <data_table.Footer table={@table}/> }
    <small class="muted wide-only">
      "Each square has the right answers among the agent's last {calls_per_topic} calls on that topic. Click a row for the details."
    </small>
  </div>
}

view Heat(tally: Tally) {
  <span
    class="heat"
    class.tried={tally.total > 0}
    class.slip={tally.wrong() == 1}
    class.habit={tally.wrong() > 1}
  >
    if tally.total == 0 { "–" } else { "{tally.right}/{tally.total}" }
  </span>
}

view WhatReadyMeans(plan: Syllabus) {
  <h2 class="kicker meaning-title">"An agent is ready when"</h2>
  <div class="columns meaning">
    <div>
      <h3>"Every check is passed"</h3>
      <p>
        "This notice has {plan.checks.size}: both sides of each edge, each end of a range and each picked code that matters (up to {picks_per_line} a line), and each kind of gap. A miss takes two right answers in a row to make up."
      </p>
    </div>
    <div>
      <h3>"Their answers are steady"</h3>
      <p>
        "At least {readiness.right_calls_needed} of their last {readiness.accuracy_calls} calls on this notice were right."
      </p>
    </div>
    <div>
      <h3>"They aren't on hold"</h3>
      <p>
        "Clearing a recalled product puts an agent on hold, until both an hour and {readiness.hold_calls} more calls have gone by."
      </p>
    </div>
  </div>
}
