import system { FakeLog, FakeStdout }

test "the explainer is played, dragged back and reversed" {
  var stdout = FakeStdout.new()
  code = with Console = edit stdout, Log = FakeLog.new() { main() }
  expect code == 0
  expected = """
    Playing
    0.25s o........................ [|] A requ             whoosh
    0.50s ..o...................... [|] A request go
    0.75s .....o................... [|] A request goes out
    1.00s ............o............ [|] A request goes out
    1.25s ...................o..... [|] A request goes out
    1.50s .......................o. [|] A request goes out
    1.75s ........................o [|] A request goes out
    2.00s ........................o [|]
    2.25s ........................o [-] The s
    2.50s ........................o [|] The server         tick
    2.75s ........................o [-] The server works
    3.00s ........................o [|] The server works   tick
    3.25s ........................o [-] The server works
    3.50s ........................o [|] The server works   tick
    3.75s ..............o.......... [|]
    4.00s .......o................. [|] The an
    4.25s ...o..................... [|] The answer i
    4.50s .o....................... [|] The answer is back
    4.75s o........................ [|] The answer is back
    5.00s o........................ [|] The answer is back chime
    Dragged back to the label. Cues in parentheses are crossed backward.
    2.00s ........................o [|]                    (chime) (tick) (tick) (tick)
    Reversed at double speed
    1.50s .......................o. [|] A request goes out
    1.00s ............o............ [|] A request goes out
    0.50s ..o...................... [|] A request go
    0.00s o........................ [|]                    (whoosh)
    """

  expect stdout.out.utf8_lossy() == expected + "\n"
}
