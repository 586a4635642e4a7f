// Data folders that earlier versions wrote.
import server/scenarios { wait }
import ./client { begin, four_bytes, get_pair, get_whole, one_byte, put, save, send }
import ./operator { has_file, lose_power_and_restart, piece_file, with_server }

with scenarios

// The data folder of the version that had no sets, less its spare room and its secret. In it, a
// matrix of four bytes is sealed as "m 1 6", and "m 1 7" has its first half.
const version_1_files: [(Str, [u8])] = embed "../../test/version-1/"

test "a sealed step and an unfinished one that version 1 saved are both kept" {
  with_server(files: version_1_files, () => {
    wait(10s)
    expect send("LATEST m") == "OK 1 6 2x2 1 general" and get_whole("m 1 6") == "abcd"
    expect begin("m 1 7", :four_bytes) == "OK"
    expect send("STATUS m 1 7") == "OK saving 2 4" and send("MISSING m 1 7 0,0 0") == "OK"
    expect put("m 1 7 0,1 0", "CD") == "OK"
    lose_power_and_restart()
    expect send("LATEST m") == "OK 1 7 2x2 1 general" and get_whole("m 1 7") == "ABCD"
  })
}

test "a set replaces what version 1 saved, once it's complete" {
  with_server(files: version_1_files, () => {
    expect send("BEGINSET m 1 7 a {four_bytes}") == "ERR mismatch"
    expect send("BEGINSET m 2 7 a {one_byte} b {one_byte}") == "OK"
    expect put("m/a 2 7 0,0 0", "q") == "OK" and get_whole("m 1 6") == "abcd"
    expect put("m/b 2 7 0,0 0", "r") == "OK"
    wait(10s)
    expect get_whole("m/a 2 7") == "q" and get_whole("m/b 2 7") == "r"
    expect not has_file(piece_file(1, 0, "ab")) and not has_file(piece_file(2, 0, "AB"))
  })
}

// The same, from the version that had sets and no ABANDON. A pair is sealed as
// "job 1 6", and "job 1 7" has the first half of its first.
const version_2_files: [(Str, [u8])] = embed "../../test/version-2/"

test "an unfinished set that version 2 saved can be given up" {
  with_server(files: version_2_files, () => {
    expect send("ABANDON job 1 7") == "OK"
    lose_power_and_restart()
    wait(10s)
    expect begin("job 1 7", :pair) == "ERR stale" and begin("job 1 8", :pair) == "OK"
    expect get_pair("job 1 6") == "abcdefgh" and not has_file(piece_file(3, 0, "AB"))
  })
}

test "a sealed set and an unfinished one that version 2 saved are both kept" {
  with_server(files: version_2_files, () => {
    wait(10s)
    expect get_pair("job 1 6") == "abcdefgh" and send("STATUS job 1 7") == "OK saving 2 8"
    save("job 1 7", :pair, "ABCDEFGH")
    lose_power_and_restart()
    expect get_pair("job 1 7") == "ABCDEFGH"
  })
}
