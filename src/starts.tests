// These tests interrupt one `send` again and again, with the real table.
import server/scenarios { HostProcess, checkpoint, wait }
import ./relay { Quality, with_relay }
import ./scene { fast, from_to, numbers_cut, printed, restart, run, saving, start_sender }
import ./scene { with_new_shop, with_shop }

with scenarios

const starting = "starting at segment 1 of 1\n"
const finishing = "cut 1 of 1\ndone: 1 of 1 cut\n"

fn expect_to_give_up(job: HostProcess) {
  expect job.wait_for_exit(90s) == 1 and job.stdout() == starting.repeat(3)
  expect job.stderr()
    .ends_with("\nsender: segment 1 was started 3 times and never finished; check the link\n")
  wait(1s)
  expect run("status") == printed("idle; 0 of 1 cut, 0 in the buffer")
}

test "on a link that keeps dropping, a sender gives up after three starts, and the next can go on" {
  with_shop(() => with_relay(Quality { lifetime: 4s }, () => {
    expect_to_give_up(start_sender("send long.cut", via: relay.address))
    expect run("send long.cut").stdout == starting + finishing
  }))
}

test "a flameout that the sender never hears of doesn't begin its count afresh" {
  with_shop(() => with_relay(Quality { lifetime: 4s, down: (6s, 9.5s) }, () => {
    job = start_sender("send long.cut", via: relay.address)
    wait(9s)
    expect run("flameout").exit_code == 0 and run("resume").exit_code == 0
    expect job.stdout() == starting.repeat(2)
    expect_to_give_up(job)
  }))
}

test "a start that the table's restart ended counts too" {
  with_shop(saving, () => {
    job = start_sender("send long.cut")
    for _ in 0..3 {
      wait(3s)
      expect run("status") == printed("cutting; 0 of 1 cut, 1 in the buffer")
      restart(:killed)
      expect run("same-sheet").exit_code == 0
    }

    expect_to_give_up(job)
  })
}

test "a segment's third start may finish it" {
  with_shop(() => with_relay(Quality { lifetime: 4s, bad_for: 6s }, () => {
    job = start_sender("send long.cut", via: relay.address)
    expect job.wait_for_exit(90s) == 0 and job.stdout() == starting.repeat(3) + finishing
  }))
}

test "any number of flameouts may interrupt one segment" {
  with_shop(() => {
    job = start_sender("send long.cut --new-sheet")
    for _ in 0..6 {
      for command in ["flameout", "resume"] {
        wait(1s)
        expect run(command).exit_code == 0
      }
    }

    expect job.wait_for_exit(20s) == 0 and job.stdout().count(starting) == 7
  })
}

test "any number of drops may interrupt a job that gets further each time" {
  drops = from_to(1, 14).map(number => "--drop-at={number}")
  with_new_shop(fast + drops, () => {
    since = checkpoint()
    expect run("send bracket.cut --new-sheet").exit_code == 0
    expect numbers_cut(since) == from_to(1, 15)
  })
}
