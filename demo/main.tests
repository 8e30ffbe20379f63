import system { FakeLog, FakeStdout }

test "the demo crafts, hints, finds its conflicts and audits its book" {
  var stdout = FakeStdout.new()
  code = with Console = edit stdout, Log = FakeLog.new() { main() }
  expect code == 0
  expect stdout.out.utf8_lossy() == """
    [     ][oak  ][birch]
    [     ][stick][oak  ]
    [     ][stick][     ]
    This makes: axe.

    [oak  ][     ]
    [stick][     ]
    This makes: shovel.
    For torch, swap in any fuel at (0, 0).
    For campfire, add any fuel at (1, 0).

    [stick][iron ]
    [     ][coal ]
    This makes: nothing.
    For torch, remove the item at (1, 0).
    For campfire, swap in any wood at (1, 0).

    [birch]
    [stick]
    Conflict: shovel beats torch on this grid.
    [oak  ]
    [stick]
    Conflict: shovel beats paddle on this grid.

    Audit for a grid of 2 by 2:
    axe is too large.
    torch is craftable, like this:
    [stick][coal ]
    shovel is craftable, like this:
    [oak  ]
    [stick]
    campfire is craftable, like this:
    [stick][coal ]
    [oak  ][     ]
    paddle is taken by shovel.
    Nobody can craft: axe, paddle.

    """
}
