// Joining, signing in, and keeping a key secret.
import codec
import sha256
import tasks
import server/scenarios {
  checkpoint, count_writes_containing, kill, set_disk_fault, start, wait, write_bytes,
}
import ./helpers { ann_and_bo, burn_moss, join, receive, restart, send, set_up, with_server }

with scenarios

// ## Joining

test "a name stays taken after a power failure" {
  with_server(() => {
    expect send("first", "join Ann").contains("Welcome, ann.")
    expect send("first", "join bo") == "! You're already signed in."

    restart(:power_loss)
    expect send("second", "join ann") == "! That name is taken."
  })
}

test "when three players ask for a name at once, one gets it" {
  with_server(() => {
    replies = simulate(only: [], () => tasks.map_index(3, i => send("client-{i}", "join ann")))
    expect replies.count(reply => reply.contains("Welcome, ann.")) == 1
    expect replies.count(reply => reply.ends_with("! That name is taken.")) == 2
  })
}

test "a join that can't be saved leaves the name free" {
  with_server(() => {
    set_disk_fault(:full)
    expect send("ann", "join ann") == "! That couldn't be saved, so it didn't happen."
    set_disk_fault(:ok)
    expect send("ann", "join ann").contains("Welcome, ann.")
  })
}

test "whatever fails, a name that's taken opens to the key that was given with the reply" {
  with_server(() => {
    reply = simulate(() => send("ann", "join ann"))
    if not reply.contains("\n  login ") {
      expect not reply.contains("Welcome") and not reply.contains("may not have been saved")
      return
    }

    is_taken = send("guest", "who").contains("\nann ")
    expect is_taken or not reply.contains("Welcome")

    // A goodbye may follow that line, if the server is stopping.
    login = reply.lines().first_where(line => line.starts_with("  login ")) else panic("no key")
    expect is_taken == send("again", login).ends_with("Welcome back, ann.")
  })
}

test "a newcomer gets their key without waiting for their later commands to be saved" {
  with_server(() => {
    _ = receive("ann")
    set_disk_fault(:slow(2s))
    reply = write_bytes("ann", "join ann\n{"say hello\n".repeat(5)}", 5s).bytes().utf8_lossy()
    kill()
    set_disk_fault(:ok)
    start([])

    expect send("other", "join ann") == "! That name is taken."
    expect reply.contains("\n  login ann ")
  })
}

// ## Keys

test "a key signs in its owner, and nobody else" {
  with_server(() => {
    login = set_up(ann_and_bo)[0]
    restart(:power_loss)

    for i, line in [login.replace("ann", "bo"), login.replace("ann", "cy"), "{login}0"] {
      reply = write_bytes("stranger-{i}", "{line}\n{login}\n", 1s)
      expect reply.bytes().ends_with("! That name and key don't match. Goodbye.\n")
      expect reply.is_closed()
    }

    expect send("again", login) == "Welcome back, ann."
    expect send("again", login) == "! You're already signed in."
  })
}

// The proofs in promises/secrecy.stet are about the saved hash. This follows the key itself.
test "a key is sent to its owner once, and reaches no other player, log or file" {
  with_server(() => {
    since = checkpoint()
    var seen = send("guest", "watch") + send("bo", "join bo")
    login = join("ann")
    key = login.cut_last(' ').1 else panic("no key")
    expect key.size == 32 and not seen.contains(key)

    // These are the ways to get it wrong, and then right.
    seen += send("ann", "{login}\nlogni ann {key}\nlogin {key}\njoin {key}\nmount {key} 1 30 60")
    for i, line in [login.replace("ann", "bo"), "{login}0", key, login] {
      seen += send("again-{i}", line)
    }

    seen += send("ann", "{burn_moss}\nsay hello")
    wait(3m)
    for connection in ["guest", "bo", "ann"] {
      seen += send(
        connection,
        "look\nlenses\ntrace k\nforecast\nalmanac\nlight\nwho\nnews\nhelp\njoin ann\ntilt k 0",
      )
    }

    expect seen.contains("Welcome back, ann.") and seen.contains("That lens is kept by ann.")
    hash = sha256.sha256(key)
    for secret in [key[..8], key[24..], codec.hex(hash[..4]), "{hash[0]}, {hash[1]}, {hash[2]}"] {
      expect not seen.contains(secret)
      expect since.places_reached(secret).is_empty() and not since.output().contains(secret)
    }

    expect count_writes_containing(key) == 0 and count_writes_containing("ann says: hello") > 0
  })
}

test "a join that may not have been saved doesn't log its key, or sign anyone in" {
  with_server(() => {
    since = checkpoint()
    set_disk_fault(:error)
    reply = send("ann", "join ann\nsay hello")
    key = reply.cut_text("  login ann ").1?.first_bytes(32) else panic("no key in: {reply}")
    expect reply.contains("! That may not have been saved.")
    expect reply.ends_with("! First join NAME, or login NAME KEY.")
    expect since.was_logged("can't tell whether a join was saved") and not since.was_logged(key)
  })
}

test "the hash that's saved doesn't work as a key, and each player's key is different" {
  with_server(() => {
    keys = ["ann", "bo"].map(name => copy join(name).last_bytes(32))
    expect keys[0] != keys[1]

    for i, guess in [codec.hex(sha256.sha256(keys[0])), keys[0][..31], keys[1]] {
      expect send("stranger-{i}", "login ann {guess}\nsay I'm Ann")
        == "! That name and key don't match. Goodbye."
    }
  })
}
