// These call the server directly, as anyone could, whatever their page offers.
import tasks
import server/scenarios { anonymous, kill, start, wait }
import ./account { joined, signed_in }
import ./main { play }
import ./scenes {
  free_minutes, kapok, march, post_climb, post_want, progress, promise, promising, terms,
}
import ./wants

with scenarios

test "a promise takes a place and minutes, and withdrawing it gives both back" {
  play(() => {
    (rae, ann) = (joined("rae"), joined("ann"))
    (leaves, climb) = (post_want(rae, "Leaves"), post_climb(ann, "1"))
    id = promise(ann, climb, leaves)
    expect progress(rae, leaves) == "0 collected, 1 promised, 2 to find"
      and free_minutes(ann, climb) == 20
    ann.send(Server.promises.withdraw(id))
    expect progress(rae, leaves) == "0 collected, 0 promised, 3 to find"
      and free_minutes(ann, climb) == 30
    expect ann.send(Server.promises.withdraw(id)) fails e
      and e.message == "That promise has been withdrawn."
  })
}

test "of four climbers who promise one tree at once, by four spellings, just one succeeds" {
  set_time_limit(120s)
  play(() => {
    rae = joined("rae")
    leaves = post_want(rae, "Leaves")
    climbers = ["ann", "bo", "cy", "di"].map(name => joined(name))
    tags = ["T-42", "t42", "T 042", "#T.42"]
    requests = List.filled_by(4, i => promising(rae, post_climb(climbers[i], tags[i]), leaves))
    replies = simulate(only: [], () => tasks.map_index(4, i => climbers[i].post_call(requests[i])))
    expect replies.count(reply => reply.status() == 200) == 1
    expect replies.count(reply => reply.contains("it only counts once")) == 3
    expect progress(rae, leaves) == "0 collected, 1 promised, 2 to find"
  })
}

test "of three climbers who race for a want's two places, just two succeed" {
  set_time_limit(120s)
  play(() => {
    rae = joined("rae")
    leaves = post_want(rae, "Leaves", trees: 2)
    climbers = ["ann", "bo", "cy"].map(name => joined(name))
    requests = List.filled_by(3, i => promising(rae, post_climb(climbers[i], "{i}"), leaves))
    replies = simulate(only: [], () => tasks.map_index(3, i => climbers[i].post_call(requests[i])))
    expect replies.count(reply => reply.contains("all the trees that it needs")) == 1
    expect progress(rae, leaves) == "0 collected, 2 promised, 0 to find"
  })
}

test "promises sent at once fill a climb's minutes exactly, and no further" {
  set_time_limit(120s)
  play(() => {
    (rae, ann) = (joined("rae"), joined("ann"))
    climb = post_climb(ann, "1", minutes: 30)
    requests = List.filled_by(4, i => promising(rae, climb, post_want(rae, "Sample {i}")))
    replies = simulate(only: [], () => tasks.map_index(4, i => ann.post_call(requests[i])))
    expect replies.count(reply => reply.status() == 200) == 3
    expect replies.count(reply => reply.contains("takes 10 min, and the climb has 0 min free")) == 1
  })
}

test "only the climber can make or withdraw a climb's promises" {
  play(() => {
    (rae, ann) = (joined("rae"), joined("ann"))
    (leaves, bark, climb) = (post_want(rae, "Leaves"), post_want(rae, "Bark"), post_climb(ann, "1"))
    (making, withdrawing) =
      (promising(rae, climb, bark), Server.promises.withdraw(promise(ann, climb, leaves)))
    for other in [rae, signed_in("admin")] {
      expect other.send(making) fails e and e.kind is :forbidden
      expect other.send(withdrawing) fails e and e.kind is :forbidden
    }

    expect anonymous().send(making) fails e and e.kind is :signed_out
    expect free_minutes(ann, climb) == 20
  })
}

test "a want takes only its own species, or any if it names none" {
  play(() => {
    (rae, ann) = (joined("rae"), joined("ann"))
    climb = post_climb(ann, "1", species: kapok)
    expect promise(ann, climb, post_want(rae, "Leaves")) fails e
      and e.message == "This want is for another species."
    _ = promise(ann, climb, rae.send(Server.wants.post(Terms { ..terms("Moss"), species: none })))
  })
}

test "nothing is promised after a want's last day, or once the climb's day has passed" {
  play(() => {
    (rae, ann) = (joined("rae"), joined("ann"))
    leaves = rae.send(Server.wants.post(Terms { ..terms("Leaves"), last_day: march(3) }))
    _ = promise(ann, post_climb(ann, "3", day: 3), leaves)
    expect promise(ann, post_climb(ann, "4", day: 4), leaves) fails e
      and e.message == "This climb comes after the want's last day."
    climb = post_climb(ann, "1")
    wait(24h)
    expect promise(ann, climb, leaves) fails e and e.message == "This climb's day has passed."
  })
}

test "a promise is saved once, through crashes, a failing disk and a restart" {
  set_time_limit(120s)
  play(() => {
    (rae, ann) = (joined("rae"), joined("ann"))
    (leaves, climb) = (post_want(rae, "Leaves"), post_climb(ann, "1"))
    (same_call, making) =
      (ann.with_header("idempotency-key", "first"), promising(ann, climb, leaves))
    _ = simulate(() => same_call.post_call(making))
    _ = same_call.send(making)
    kill()
    start([])
    expect progress(rae, leaves) == "0 collected, 1 promised, 2 to find"
      and free_minutes(ann, climb) == 20
    expect ann.send(making) fails e and e.message.contains("it only counts once")
  })
}
