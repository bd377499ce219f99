// Schedules a few jobs on a small cluster, and stops lesser ones when a job needs their places.

import placement { Request, Tree }

fn schedule(edit cluster: Tree, job: Request) {
  var outcome = cluster.place(job)
  if outcome is :would_displace(names) {
    // A real scheduler would stop these jobs here, and release each once it has stopped.
    Console.print("{job.name} displaces {names.join(", ")}")
    for name in names { cluster.release(name) }
    outcome = cluster.place(job)
  }

  :placed(placement) = outcome else return Console.print("{job.name} has to wait")
  places = placement.places.map(place => "{place.location.join("/")}#{place.number}")
  Console.print("{job.name} runs on {places.join(" ")}")
}

fn main() {
  var cluster = Tree.new(["rack", "host"])
  cluster.add(["r1", "a"], 4)
  cluster.add(["r1", "b"], 4)
  cluster.add(["r2", "c"], 4)
  cluster.add(["r2", "d"], 2)

  jobs = [
    Request { name: "notebook", size: 2, priority: 1, spread: :within("host") },
    Request { name: "sweep", size: 5, priority: 1, spread: :anywhere },
    Request { name: "serving", size: 3, priority: 9, spread: :within("host") },
    Request { name: "training", size: 6, priority: 5, spread: :within("rack") },
    Request { name: "backfill", size: 3, priority: 0, spread: :within("rack") },
  ]

  for job in jobs { schedule(edit cluster, job) }
  Console.print("{cluster.room([])} places are free")
}
