// The latest things that have happened to a rug.
import widgets/relative_time { RelativeTime }
import ../../src/history { Entry }

pub view HistoryList(entries: [Entry]) {
  if entries.is_empty() { return }
  <div class="stack">
    <h2>"Lately"</h2>
    <ul class="list history">
      for index, entry in entries key index {
        <li>
          <div>
            {entry.text}
            if not entry.reason.is_blank() { <small>"“{entry.reason}”"</small> }
          </div>
          <RelativeTime class="muted" at={entry.at} is_past={true}/>
        </li>
      }
    </ul>
  </div>
}
