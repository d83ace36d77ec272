// Layout tags, formatting tags and prose in angle brackets, in plain files.
import server/scenarios { CommandResult }
import ../main { recount }

test "each word of a list, or between line breaks, is paid for" with scenarios {
  job = """
    <li>One</li><li>Two</li>
    Name<br/>Address<br/>Phone

    """
  expected = """
    Match           Paid    Old   New  Change
    100%             25%      0     0       0
    95-99%           40%      0     0       0
    85-94%           60%      0     0       0
    75-84%           80%      0     0       0
    no match        100%     11     5      -6
    Words                    11     5      -6
    Weighted words        11.00  5.00   -6.00
    Price                  1.10  0.50   -0.60

    Sentences that moved to a different rate: 0

    Sentences with the same rate and a different word count: 2

    Line 1: was 6 words paid at 100%, now 2 words paid at 100%
      sentence           <li>One</li><li>Two</li>
      old match  none
      new match  none

    Line 2: was 5 words paid at 100%, now 3 words paid at 100%
      sentence           Name<br/>Address<br/>Phone
      old match  none
      new match  none

    """
  outcome = recount("job --rate 0.10", [("job", job)])
  expect outcome == CommandResult { stdout: expected }
}

test "only layout tags part words, in the job and in the memory" with scenarios {
  memory = """
    Voltage 230 V
    <h2>Open</h2><p>the valve</p>

    """
  job = """
    <TR><td class="k">Voltage</td><td>230 V</td></TR>
    Open<BR />the val<b>ve</b>
    Open the v<ph id="1"/>al<link>v<h7>e

    """
  expected = """
    Match           Paid    Old   New  Change
    100%             25%      0     9      +9
    95-99%           40%      0     0       0
    85-94%           60%      0     0       0
    75-84%           80%      0     0       0
    no match        100%     25     0     -25
    Words                    25     9     -16
    Weighted words        25.00  2.25  -22.75
    Price                  2.50  0.23   -2.27

    Sentences that moved to a different rate: 3

    Line 1: was 9 words paid at 100%, now 3 words paid at 25%
      sentence                        <TR><td class="k">Voltage</td><td>230 V</td></TR>
      old match  none
      new match  100%  memory line 1  Voltage 230 V

    Line 2: was 7 words paid at 100%, now 3 words paid at 25%
      sentence                        Open<BR />the val<b>ve</b>
      old match  none
      new match  100%  memory line 2  <h2>Open</h2><p>the valve</p>

    Line 3: was 9 words paid at 100%, now 3 words paid at 25%
      sentence                        Open the v<ph id="1"/>al<link>v<h7>e
      old match  none
      new match  100%  memory line 2  <h2>Open</h2><p>the valve</p>

    Sentences with the same rate and a different word count: 0

    """
  outcome = recount("job --memory memory --rate 0.10", [("job", job), ("memory", memory)])
  expect outcome == CommandResult { stdout: expected }
}

test "prose in angle brackets is paid for, even with a tag inside it" with scenarios {
  job = """
    Dear <insert customer name>, welcome.
    if x <y and z > 2
    Dear <insert <a href="u">customer</a> name>, welcome.

    """
  expected = """
    Match           Paid    Old    New  Change
    100%             25%      0      5      +5
    95-99%           40%      0      0       0
    85-94%           60%      0      0       0
    75-84%           80%      0      0       0
    no match        100%     14     11      -3
    Words                    14     16      +2
    Weighted words        14.00  12.25   -1.75
    Price                  1.40   1.23   -0.17

    Sentences that moved to a different rate: 1

    Line 3: was 7 words paid at 100%, now 5 words paid at 25%
      sentence                     Dear <insert <a href="u">customer</a> name>, welcome.
      old match  none
      new match  100%  job line 1  Dear <insert customer name>, welcome.

    Sentences with the same rate and a different word count: 2

    Line 1: was 3 words paid at 100%, now 5 words paid at 100%
      sentence           Dear <insert customer name>, welcome.
      old match  none
      new match  none

    Line 2: was 4 words paid at 100%, now 6 words paid at 100%
      sentence           if x <y and z > 2
      old match  none
      new match  none

    """
  outcome = recount("job --rate 0.10", [("job", job)])
  expect outcome == CommandResult { stdout: expected }
}

test "a tag has nothing after its name, or else an equals sign" with scenarios {
  memory = """
    Get the file

    """
  job = """
    Get <a href=u download>the</a> fi<x />le
    Press <Enter> now
    <td nowrap>Total</td>

    """
  expected = """
    Match           Paid    Old   New  Change
    100%             25%      0     3      +3
    95-99%           40%      0     0       0
    85-94%           60%      0     0       0
    75-84%           80%      0     0       0
    no match        100%     13     4      -9
    Words                    13     7      -6
    Weighted words        13.00  4.75   -8.25
    Price                  1.30  0.48   -0.82

    Sentences that moved to a different rate: 1

    Line 1: was 7 words paid at 100%, now 3 words paid at 25%
      sentence                        Get <a href=u download>the</a> fi<x />le
      old match  none
      new match  100%  memory line 1  Get the file

    Sentences with the same rate and a different word count: 2

    Line 2: was 3 words paid at 100%, now 2 words paid at 100%
      sentence           Press <Enter> now
      old match  none
      new match  none

    Line 3: was 3 words paid at 100%, now 2 words paid at 100%
      sentence           <td nowrap>Total</td>
      old match  none
      new match  none

    """
  outcome = recount("job --memory memory --rate 0.10", [("job", job), ("memory", memory)])
  expect outcome == CommandResult { stdout: expected }
}
