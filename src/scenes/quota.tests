// What counts toward an owner's quota.
import server/scenarios
import ./client { begin, one_byte, put, send }
import ./operator { with_server }

with scenarios

test "a checkpoint that would pass its owner's quota is refused, and displaces nothing" {
  with_server(() => {
    half_quota = "262144x262144 8 general 1x1 64x64"
    expect begin("m 1 7", :four_bytes) == "OK"
    expect send("BEGIN other 1 1 {half_quota}") == "OK"
    expect send("BEGIN m 2 7 262144x262145 8 general 1x1 64x64") == "ERR full"
    expect send("STATUS m 1 7") == "OK saving 0 4"
    expect send("BEGIN m 2 7 {half_quota}") == "OK"
    expect send("BEGIN third 1 1 {one_byte}") == "ERR full"
    expect send("BEGIN third 1 1 {half_quota}", "bob") == "OK"
    expect send("DROP other") == "OK" and send("BEGIN third 1 1 {half_quota}") == "OK"
  })
}

test "--quota-gib sets the quota" {
  with_server(["--quota-gib", "2"], () => {
    expect send("BEGIN m 1 1 16384x16385 8 general 1x1 64x64") == "ERR full"
    expect send("BEGIN m 1 1 16384x16384 8 general 1x1 64x64") == "OK"
  })
}

test "a set that would pass its owner's quota is refused, and displaces nothing" {
  with_server(["--quota-gib", "1"], () => {
    halves = "a 8192x8192 8 general 1x1 64x64 b 8192x8192 8 general 1x1 64x64"
    expect send("BEGINSET big 1 1 {halves}") == "OK"
    expect send("BEGINSET big 2 1 {halves} c {one_byte}") == "ERR full"
    expect send("STATUS big 1 1") == "OK saving 0 134217728"
    expect send("BEGINSET big 2 1 {halves}") == "OK"
  })
}

test "the pieces of all of a set's matrices count toward the quota" {
  with_server(() => {
    two_million = "2000x1000 1 general 2000x1000 1x1"
    expect send("BEGINSET job 1 1 a {two_million} b {two_million} c {one_byte}") == "ERR full"
    expect send("BEGINSET job 1 1 a {two_million} b {two_million}") == "OK"
  })
}

test "a step that's given up stops counting toward the quota at once" {
  with_server(["--quota-gib", "1"], () => {
    expect send("BEGINSET small 1 1 a {one_byte} b {one_byte}") == "OK"
    expect put("small/a 1 1 0,0 0", "q") == "OK" and put("small/b 1 1 0,0 0", "r") == "OK"
    expect send("BEGIN big 1 1 32767x32769 1 general 1x1 64x64") == "ERR full"
    expect send("BEGIN big 1 2 486737x2206 1 general 1x1 64x64") == "OK"
    expect begin("other 1 1", :two_bytes) == "ERR full"
    expect send("ABANDON big 1 2") == "OK" and begin("other 1 1", :two_bytes) == "OK"
  })
}
