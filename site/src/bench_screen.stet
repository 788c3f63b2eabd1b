// What a weaver keeps open beside the loom. It's made to be read at arm's length.
import icons { Icon }
import ../../src/history
import ../../src/weaving { Bench }
import ./bookmark { stored_bookmark }
import ./close_up { CloseUp }
import ./hands_free { ReadAloudButton }
import ./history_list { HistoryList }
import ./layout { Shell }
import ./parts { is_her_part_marked }
import ./pedal { pedal }
import ./rests { rest_timers }
import ./run_list { RunList }
import ./unpick_dialog { UnpickButton }
import ./warnings { warnings_for }

view BenchScreen(id: Text) at "/weave/{id}" in Shell {
  live bench = await Server.weaving.bench(id)
  live entries = await Server.history.latest(id)
  live bookmark = stored_bookmark(@bench)
  live rests = rest_timers(@bench.turn)
  live keys = pedal(@bench, @bookmark, @rests)

  <div class="stack bench" on.mount={@keys.listen()}>
    <title>{@bench.title}</title>
    <header id="bench-top" class="row">
      <Heading bench={@bench}/>
      <div class="row">
        <ReadAloudButton bench={@bench} bookmark={@bookmark}/>
        if @bench.may_unpick { <UnpickButton bench={@bench}/> }
      </div>
    </header>
    // The news takes its place once it's pressed, so a second tap lands on no other button.
    <WithdrawOffer bench={@bench} rests={@rests}/>
    <News bench={@bench}/>
    if @bench.stage is :weaving {
      <HerPart bench={@bench} bookmark={@bookmark} rests={@rests}/>
    }
    if @bench.stage is :paused and is_her_part_marked(@bench) {
      <div class="row partner"><HerMark bench={@bench}/></div>
    }
    <CloseUp bench={@bench} run={@bookmark.runs.get(@bookmark.tied)}/>
    <HistoryList entries={@entries}/>
  </div>
}

view Heading(bench: Bench) {
  <hgroup class="grow">
    if bench.stage is :finished {
      <h1>"The rug is finished"</h1>
    } else {
      <h1>"Row {bench.progress.woven + 1} " <small>"of {bench.length}"</small></h1>
    }
    <p>
      "{bench.title}, with {bench.partner}"
      if not bench.loom_name.is_blank() { " · {bench.loom_name}" }
    </p>
  </hgroup>
}

view News(bench: Bench) {
  if bench.stage is :finished {
    <p class="alert success" role="status">"You and {bench.partner} have tied every knot."</p>
  } else if bench.stage is :paused {
    <p class="alert warning" role="status">
      "The designer has paused this loom. Your place is kept, but this row may change."
    </p>
  }
  for words in warnings_for(bench) { <p class="alert warning" role="status">{words}</p> }
  if not bench.may_unpick {
    <p class="muted">
      "You may change this rug's pattern, so you can't report unpicking or take back someone else's mark."
    </p>
  }
}

view HerPart(bench: Bench, bookmark: stored_bookmark, rests: rest_timers) {
  live turn = bench.turn

  task show_new_row {
    restart on @turn

    if rests.is_part_new { Window.scroll_into_view("bench-top") }
  }

  <div class="stack">
    <RunList bench={bench} bookmark={bookmark} rests={rests}/>
    <FinishBar bench={bench} rests={rests}/>
  </div>
}

// This appears as her report's dialog closes, so it rests too.
view WithdrawOffer(bench: Bench, rests: rest_timers) {
  woven = bench.woven_before_report else return

  <div class="row">
    <p class="grow">
      if woven == bench.length {
        "If your report was a mistake, withdraw it, and the rug will be finished again."
      } else {
        "If your report was a mistake, withdraw it, and you'll both return to row {woven + 1}."
      }
    </p>
    <button
      disabled={rests.ignores_tap}
      on.click={await Server.weaving.withdraw(bench.id, bench.turn)}
    >
      <Icon name={icons.undo_2}/>"Withdraw my report"
    </button>
  </div>
}

view FinishBar(bench: Bench, rests: rest_timers) {
  live row = bench.progress.woven + 1
  live is_waiting = is_her_part_marked(bench)

  <button
    class="finish"
    class.primary={not @is_waiting}
    disabled={@is_waiting or rests.ignores_tap}
    on.click={await Server.weaving.finish(bench.id, bench.turn)}
  >
    if @is_waiting {
      <Icon name={icons.hourglass}/>"Waiting for {bench.partner}"
    } else {
      <Icon name={icons.check}/>"I've finished row {@row}"
    }
  </button>
  <div class="row partner" role="status">
    if @is_waiting {
      <HerMark bench={bench}/>
    } else if bench.progress.finished is not none {
      <span class="status success">"{bench.partner} has finished, and is waiting for you."</span>
    } else {
      <span class="status">
        "{bench.partner} is weaving the {bench.turn.side.other().name} part."
      </span>
    }
  </div>
}

view HerMark(bench: Bench) {
  "Your part of row {bench.progress.woven + 1} is marked finished."
  if bench.may_take_back {
    <button class="link" on.click={await Server.weaving.take_back(bench.id, bench.turn)}>
      "I pressed too soon"
    </button>
  }
}
