// What proofs need to know about the runs that `chunks_by` cuts a list into.

// Where a run begins in the whole list.
pub spec fn start<T: Exact>(runs: [List<T>], at: Int) -> Int {
  if at <= 0 or runs.size == 0 { 0 } else { runs[0].size + start(runs[1..], at - 1) }
}

// Says that items[from..to] all have one key, which the items on either side don't have.
pub spec fn is_run<T: Exact, K: Equal + Exact>(
  items: [T],
  key: fn(T) -> K,
  from: Int,
  to: Int,
) -> Bool {
  0 <= from < to <= items.size
    and (every at in from..to { key(items[at]) == key(items[from]) })
    and (from == 0 or key(items[from - 1]) != key(items[from]))
    and (to == items.size or key(items[to]) != key(items[from]))
}

pub proof fn run_at<T: Exact, K: Equal + Exact>(items: [T], key: fn(T) -> K, at: Int) {
  spec runs = items.chunks_by(key)

  require 0 <= at < runs.size

  claim is_run(items, key, start(runs, at), start(runs, at + 1))
  claim identical(runs[at], items[start(runs, at)..start(runs, at + 1)])

  decreases at

  if at > 0 { run_at(items[runs[0].size..], key, at - 1) }
}

pub proof fn cover_all<T: Exact, K: Equal + Exact>(items: [T], key: fn(T) -> K) {
  spec runs = items.chunks_by(key)
  claim start(runs, runs.size) == items.size

  decreases items.size

  if items.size > 0 { cover_all(items[runs[0].size..], key) }
}
