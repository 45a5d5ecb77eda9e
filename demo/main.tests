import system { FakeLog, FakeStdout }

test "the demo prints both runs' stacks and their combined report" {
  var stdout = FakeStdout.new()
  code = with Console = edit stdout, Log = FakeLog.new() { main() }
  expect code == 0
  expect stdout.out.utf8_lossy().trim() == """
    main;parse;[shortened] 5
    main;parse;expression;token 40
    main;emit;write 20
    main;parse;expression;expression;expression 40

    function    inclusive   own  beneath  shortened
    main              105     0      105          0
    parse              85     5       80          5
    expression         80    40       40          0
    token              40    40        0          0
    write              20    20        0          0
    emit               20     0       20          0
    """
}
