// These tests interrupt one `send` again and again, with the real table.
import server/scenarios { checkpoint, wait }
import ./relay { Quality, with_relay }
import ./scene { fast, from_to, numbers_cut, printed, run, start_sender, with_new_shop, with_shop }

with scenarios

const starting = "starting at segment 1 of 1\n"
const finishing = "cut 1 of 1\ndone: 1 of 1 cut\n"

test "on a link that keeps dropping, a sender gives up after three starts, and the next can go on" {
  with_shop(() => with_relay(Quality { lifetime: 4s }, () => {
    job = start_sender("send long.cut", via: relay.address)
    expect job.wait_for_exit(90s) == 1 and job.stdout() == starting.repeat(3)
    expect job.stderr()
      .ends_with("\nsender: segment 1 was started 3 times and never finished; check the link\n")
    wait(1s)
    expect run("status") == printed("idle; 0 of 1 cut, 0 in the buffer")
    expect run("send long.cut").stdout == starting + finishing
  }))
}

test "a segment's third start may finish it" {
  with_shop(() => with_relay(Quality { lifetime: 4s, bad_for: 6s }, () => {
    job = start_sender("send long.cut", via: relay.address)
    expect job.wait_for_exit(90s) == 0 and job.stdout() == starting.repeat(3) + finishing
  }))
}

test "any number of flameouts may interrupt one segment" {
  with_shop(() => {
    job = start_sender("send long.cut --new-sheet")
    for _ in 0..6 {
      for command in ["flameout", "resume"] {
        wait(1s)
        expect run(command).exit_code == 0
      }
    }

    expect job.wait_for_exit(20s) == 0 and job.stdout().count(starting) == 7
  })
}

test "any number of drops may interrupt a job that gets further each time" {
  drops = from_to(1, 14).map(number => "--drop-at={number}")
  with_new_shop(fast + drops, () => {
    since = checkpoint()
    expect run("send bracket.cut --new-sheet").exit_code == 0
    expect numbers_cut(since) == from_to(1, 15)
  })
}
