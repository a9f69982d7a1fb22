// Whose idempotency keys are whose, as the names of senders and analysts change.
import server/scenarios
import ./api {
  accept_under, client, counts, day_in, job_off, post_under, restart_with, verdict, with_job,
}
import ./systems { System }

with scenarios

test "a standby sender's retry is counted once" {
  with_job(job_off("[]"), () => {
    restart_with(["main", "standby"], ["replacement"])
    for name in ["main", "standby"] { expect post_under("b1", name, 1).body == `{"received":1}` }
    restart_with(["main", "standby"], ["replacement"])
    expect post_under("b1", "standby", 1).body == `{"received":1}`
    another = post_under("b1", "standby", 2)
    expect another.status() == 409 and another.contains("key_reused")

    expect post_under("b1", "replacement", 1).body == `{"received":1}`
    for name in ["standby", "replacement"] {
      expect client(name).post("{day_in(:december, 16)}/close", `{"count":1}`).status() == 200
    }

    expect verdict(day_in(:december, 16)) == "clean"
  })
}

// A restart may give any of the names any of these, so names are added, dropped and moved.
type Seat = old_sender | new_sender | analyst | nobody

type Seats = [Seat; 4]

const seated_names: List<Text> = ["mainframe", "replacement", "ann", "old"]

type NameAt = Int where 0 <= it < 4

type OneOrTwo = Int where 1 <= it <= 2

type KeyedStep = reseat(Seats) | write(name: NameAt, key: OneOrTwo, id: OneOrTwo)

type KeyedSteps = List<KeyedStep> where it.size <= 16

fn names_in(seats: Seats, seat: Seat) -> List<Str> {
  [0, 1, 2, 3].filter(at => seats[at] == seat).map(at => seated_names[at][..])
}

test "a key belongs to one system or one analyst, whatever names they have" (
  first_seats: Seats,
  steps: KeyedSteps,
) {
  set_time_limit(5m)
  with_job(job_off("[]"), () => {
    var seats = first_seats, used = Map<(Text, Int), (Int, Text)>()  // by owner and key
    for step in [KeyedStep.reseat(first_seats)] + steps {
      match step {
        :reseat(now) => {
          seats = now
          restart_with(
            names_in(now, :old_sender),
            names_in(now, :new_sender),
            names_in(now, :analyst),
          )
        }
        :write(at, key, id) => {
          (name, seat) = (seated_names[at], seats[at])
          if seat is :nobody { continue }
          owner: Text = if seat is :analyst { name } else { seat.name }
          reply = if seat is :analyst {
            accept_under("b{key}", name, id)
          } else {
            post_under("b{key}", name, id)
          }

          if used.get((owner, key)) is some((first_id, body)) {
            expect if first_id == id { reply.body == body } else { reply.contains("key_reused") }
            continue
          }

          expect not used.any((_, earlier) => seat is :analyst and earlier.1 == reply.body)
          used[(owner, key)] = (id, reply.body)
          if seat is :analyst {
            expect reply.text_at("accepted.by") == name
          } else {
            expect reply.int_at("received") == used.count((each, _) => each.0 == owner)
          }
        }
      }
    }

    for (system, seat) in [(System.old, Seat.old_sender), (System.new, Seat.new_sender)] {
      batches = used.count((each, _) => each.0 == seat.name)
      if batches > 0 { expect counts(day_in(:december, 16), system)[0] == batches }
    }
  })
}
