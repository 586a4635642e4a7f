// Each owner has their own checkpoints.
import tasks
import server/scenarios { wait }
import ./client { get, get_whole, put, save, send }
import ./operator { with_server }

with scenarios

test "two owners can use the same name" {
  with_server(() => {
    expect send("BEGIN fock 2 1 5x5 8 lower 2x2 2x2") == "OK"
    expect send("BEGIN fock 1 1 9x9 8 lower 2x2 2x2", "bob") == "OK"
  })
}

test "to another owner, a sealed checkpoint and a draft aren't there" {
  with_server(() => {
    save("m 1 6", :four_bytes, "abcd")
    save("m 1 7", :four_bytes, "AB")
    expect send("LATEST m", "bob") == "ERR unknown"
    for target in ["m 1 6", "m 1 7"] {
      expect send("STATUS {target}", "bob") == "ERR unknown"
      expect send("MISSING {target} 0,1 0", "bob") == "ERR unknown"
      expect send("SHARE {target} 1x1 1x1 0,0", "bob") == "ERR unknown"
      expect get("{target} 1x1 1x1 0,0 0", "bob") == "ERR unknown"
      for worker in 0..3 {
        expect put("{target} 0,{worker} 0", "xy", "bob") == "ERR unknown"
      }
    }

    expect get_whole("m 1 6") == "abcd" and send("STATUS m 1 7") == "OK saving 2 4"
  })
}

test "two owners who save and drop one name at once keep out of each other's way" {
  with_server(() => {
    replies = simulate(only: [], () => tasks.map(["ann", "bob"], owner => [
      send("BEGIN m 1 1 1x3 1 general 1x1 1x1", owner),
      put("m 1 1 0,0 0", owner, owner),
      get("m 1 1 1x1 1x1 0,0 0", owner).utf8_lossy(),
      send(if owner == "bob" { "DROP m" } else { "STATUS m 1 1" }, owner),
    ]))
    expect replies == [["OK", "OK", "ann", "OK sealed"], ["OK", "OK", "bob", "OK"]]
    wait(10s)
    expect get_whole("m 1 1") == "ann" and send("LATEST m", "bob") == "ERR unknown"
  })
}
