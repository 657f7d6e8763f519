// What a server may say, given everything that it has been told since it started. A history is only
// for the claims, and is never stored.
import ./protocol { Action, Answer, Input }
import ./schedules { Millis, Request, Results }
import ./search { Entry, Search, suits }

// The results that came with an input, from the airline or from another server.
pub spec fn results_in(input: Input) -> Results? {
  match input {
    :reply(results) | :message(_, :results(results)) => results
    else => none
  }
}

// The time of the latest change to a route, in whatever order they were heard.
pub spec fn latest_change(history: [Input], route: Str) -> Millis? {
  claim every input in history {
    if input is :change(change) and change.route == route {
      result is some(latest) and latest >= change.at
    }
  }

  claim if result is some(latest) {
    any input in history {
      input is :change(change) and change.route == route and change.at == latest
    }
  }

  last = history.last() else return none
  earlier = latest_change(history[..history.size - 1], route)
  if last is :change(change) and change.route == route {
    max(change.at, earlier else change.at)
  } else {
    earlier
  }
}

// What a request asks for if it arrives after this history: nothing from before a known change.
pub spec fn after_changes(history: [Input], asked: Request) -> Request {
  changed = latest_change(history, asked.query.route) else return asked
  if changed > asked.fresh_since { Request { ..asked, fresh_since: changed } } else { asked }
}

pub spec fn has_arrived(history: [Input], request: Request) -> Bool {
  any at, input in history {
    input is :arrive(asked) and after_changes(history[..at], asked) == request
  }
}

// Nothing that a server hears later alters what an earlier search asked for.
pub proof fn arrivals_stay(history: [Input], input: Input) {
  claim every request: Request {
    if has_arrived(history, request) { has_arrived(history + [input], request) }
  }
}

pub spec fn has_received(history: [Input], results: Results) -> Bool {
  any input in history {
    results_in(input) is some(received) and identical(received, results)
  }
}

// Whether the line is from results for the request's route and filters that were fresh enough.
pub spec fn has_source(history: [Input], request: Request, entry: Entry) -> Bool {
  any input in history {
    results_in(input) is some(results)
      and suits(results.piece, request)
      and entry.source == results.piece.id
      and results.schedules.has(entry.schedule)
  }
}

// The lines are for requested dates, in order and with no repeats. A complete answer has them all.
pub spec fn has_each_date_once(answer: Answer, request: Request) -> Bool {
  (dates, entries) = (request.dates, answer.entries)
  (every entry in entries { dates.first <= entry.schedule.day <= dates.last })
    and (every at in 1..entries.size { entries[at - 1].schedule.day < entries[at].schedule.day })
    and if answer.outcome is :complete {
      entries.size == dates.last - dates.first + 1
        and every at, entry in entries { entry.schedule.day == dates.first + at }
    }
}

pub spec fn is_right_answer(history: [Input], answer: Answer) -> Bool {
  any at, input in history {
    input is :arrive(request)
      and request.visitor == answer.visitor
      and has_each_date_once(answer, request)
      and every entry in answer.entries {
        has_source(history, after_changes(history[..at], request), entry)
      }
  }
}

// An answer has to be right, and results have to be passed on just as they came.
pub spec fn justifies(history: [Input], action: Action) -> Bool {
  match action {
    :answer(answer) => is_right_answer(history, answer)
    :send(_, _, :results(results)) => has_received(history, results)
    else => true
  }
}

pub spec fn explains(history: [Input], search: Search) -> Bool {
  has_arrived(history, search.request) and every slot in search.slots {
    if slot is :filled(entry) { has_source(history, search.request, entry) }
  }
}
