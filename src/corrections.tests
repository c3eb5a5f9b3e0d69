fn judged(versions: [(Day?, Int)]) -> List<Standing> {
  standings(versions.map(((issued, content)) => Version { issued, content }))
}

expect judged([]) == []
expect judged([(none, 1)]) == [:current]
expect judged([(none, 1), (none, 1)]) == [:current, :duplicate]
expect judged([(none, 1), (none, 1), (none, 2)]) == [:conflict, :conflict, :conflict]

expect judged([(9, 3), (none, 1), (none, 2), (-5, 4)])
  == [:current, :superseded, :superseded, :superseded]

expect judged([(none, 1), (5, 2), (5, 3)]) == [:superseded, :conflict, :conflict]
