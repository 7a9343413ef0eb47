// Reading PBN, LIN, DUP and BRI files, and the numbers and lines that their boards are shown with.
import random
import server/scenarios { CommandResult, run_command, write_file }
import ../main { with_tool }
import ../model { shuffled_deal }
import ../samples
import ./deal_files { DealFile, endings, pbn_text, records_of, shuffles, write_deals }

test "a file of results has each board once, and none from its comments" with scenarios {
  with_tool(() => {
    write_file("tonight.pbn", pbn_text(1, [
      "N:975.AJ95.QJ9.AQ9 J8643.63.52.J652 AK2.KQT4.AKT6.KT QT.872.8743.8743",
      "N:T542.AQ2.75.AQ86 Q986.KT7.642.K72 3.J863.QJT3.JT54 AKJ7.954.AK98.93",
      "N:JT9.KQT.Q73.AT76 AQ74.AJ62.J52.85 863.54.K4.KQJ432 K52.9873.AT986.9",
    ]))
    write_file("past.pbn", concat([
      "% PBN 2.1\n",
      "[Board \"1\"]\n",
      "[Deal \"N:975.AJ95.QJ9.AQ9 J8643.63.52.J652 AK2.KQT4.AKT6.KT QT.872.8743.8743\"]\n",
      "[Result \"9\"]\n\n",
      "[Board \"#\"]\n",
      "[Deal \"#\"]\n",
      "[Result \"10\"]\n\n",
      "\{ Compare last week:\n",
      "[Deal \"N:JT9.KQT.Q73.AT76 AQ74.AJ62.J52.85 863.54.K4.KQJ432 K52.9873.AT986.9\"] }\n",
      "; [Deal \"N:JT9.KQT.Q73.AT76 AQ74.AJ62.J52.85 863.54.K4.KQJ432 K52.9873.AT986.9\"]\n",
      "[Board \"2\"]\n",
      "[Deal \"N:T542.AQ2.75.AQ86 Q986.KT7.642.K72 3.J863.QJT3.JT54 AKJ7.954.AK98.93\"]\n\n",
      "[Board \"2\"]\n",
      "[Deal \"N:T542.AQ2.75.AQ86 Q986.KT7.642.K72 3.J863.QJT3.JT54 AKJ7.954.AK98.93\"]\n",
    ]))
    stdout = """
      EXACT REPEATS: all 52 cards match

      tonight.pbn boards 1-2 repeat past.pbn boards 1-2, a run of 2
        exact: board 1 (line 2) is board 1 (line 3) unchanged
        exact: board 2 (line 5) is board 2 (line 14) unchanged

      Checked 3 planned boards and 2 archived boards.
      Planned boards that repeat exactly: 2

      """
    expect run_command("tonight.pbn -a past.pbn") == CommandResult { exit_code: 1, stdout }
  })
}

test "a board takes the first number in its Board tag" with scenarios {
  with_tool(() => {
    write_file("tonight.pbn", concat([
      "[Board \"A13\"]\n",
      "[Deal \"N:Q73.T9754.QJ.QJ2 T5.QJ.98764.AK95 AK9864.8.A52.873 J2.AK632.KT3.T64\"]\n\n",
      "[Board \"A14\"]\n",
      "[Deal \"N:AKQ743.Q54.A7.85 J8.T932.JT95.Q76 T92.86.Q862.J932 65.AKJ7.K43.AKT4\"]\n\n",
      "[Board \"A15\"]\n",
      "[Deal \"N:QJ52.KJ.754.AT87 AT4.A98752.Q2.96 8763.T63.T8.KJ42 K9.Q4.AKJ963.Q53\"]\n\n",
      "[Board \"A16\"]\n",
      "[Deal \"N:JT.AQ984.953.K63 764.KJ32.J42.A72 Q9852.T.KQT6.Q54 AK3.765.A87.JT98\"]\n\n",
    ]))
    write_file("past.pbn", concat([
      "[Board \"Board 7 of 24\"]\n",
      "[Deal \"N:Q73.T9754.QJ.QJ2 T5.QJ.98764.AK95 AK9864.8.A52.873 J2.AK632.KT3.T64\"]\n\n",
      "[Board \"last\"]\n",
      "[Deal \"N:AKQ743.Q54.A7.85 J8.T932.JT95.Q76 T92.86.Q862.J932 65.AKJ7.K43.AKT4\"]\n\n",
    ]))
    stdout = """
      EXACT REPEATS: all 52 cards match

      tonight.pbn boards 13-14 repeat past.pbn boards 7-8, a run of 2
        exact: board 13 (line 2) is board 7 (line 2) unchanged
        exact: board 14 (line 5) is board 8 (line 5) unchanged

      Checked 2 planned boards and 2 archived boards.
      Skipped 2 planned boards not chosen by --boards.
      Planned boards that repeat exactly: 2

      """
    expect run_command("tonight.pbn -a past.pbn --boards 13-14")
      == CommandResult { exit_code: 1, stdout }
  })
}

test "a CR alone ends a line, in PBN and in LIN" with scenarios {
  with_tool(() => {
    write_file("tonight.pbn", concat([
      "[Deal \"N:854.K542.AQ75.KQ A73.AQ.J9.JT9754 KQJ2.87.KT84.A82 T96.JT963.632.63\"]\r\r",
      "[Board \"25\"]\r",
      "[Deal \"N:A2.632.T8642.JT2 J95.KQJ84.AK9.94 KT863.A9.QJ5.Q85 Q74.T75.73.AK763\"]\r\r",
      "[Board \"26\"]\r",
      "[Deal \"N:AK4.K8653.76.A73 QJT3.T.AJ8.KJ942 876.J942.KT54.Q6 952.AQ7.Q932.T85\"]\r\r",
    ]))
    write_file("past.lin", concat([
      "qx|o1|md|3S872HKT5D93CKJT32,SQ9HAQ2D8754CQ965,SKT6HJ743DKT62C74,|rh||ah|Board 1|sv|o|pg||\r",
      "qx|o2|md|4SQ432HAK643DQJ93C,S85HQJ95DT84CKJT5,SAKT96HT82D7CAQ93,|rh||ah|Board 2|sv|o|pg||\r",
      "qx|o3|md|1SKT863HA9DQJ5CQ85,SQ74HT75D73CAK763,SA2H632DT8642CJT2,|rh||ah|Board 3|sv|o|pg||\r",
    ]))
    stdout = """
      EXACT REPEATS: all 52 cards match

      tonight.pbn board 25 repeats past.lin board 3
        exact: board 25 (line 4) is board 3 (line 3) unchanged

      Checked 1 planned board and 3 archived boards.
      Skipped 2 planned boards not chosen by --boards.
      Planned boards that repeat exactly: 1

      """
    expect run_command("tonight.pbn -a past.lin --boards 25")
      == CommandResult { exit_code: 1, stdout }
  })
}

test "a remark hides no deals in a file whose lines end with a bare CR" with scenarios {
  with_tool(() => {
    remark = each("; a flat board", "% second session", `[Site "C:\"]`)
    text = "{pbn_text(1, [shuffled_deal(1).written()])}{remark}\n{pbn_text(1, [shuffled_deal(5).written()])}"
    write_file("mac.pbn", text.replace("\n", "\r"))
    run = run_command("fresh.pbn -a mac.pbn")
    expect run.exit_code == 1
    expect run.stdout.contains("fresh.pbn board 2 repeats mac.pbn board 1\n")
  })
}

test "a team match in LIN has each board once" with scenarios {
  with_tool(() => {
    write_file("tonight.pbn", pbn_text(1, [
      "N:A872.9874.J.A942 J3.AKT53.A5.Q873 K954.J.T8764.JT5 QT6.Q62.KQ932.K6",
      "N:J74.AQJ75.J.AQJ8 Q52.T9832.T7.KT2 A983.K64.A653.96 KT6..KQ9842.7543",
      "N:AQ8.A976.QT.KT74 J954.K4.K8765.AJ KT6.QT53.J32.652 732.J82.A94.Q983",
      "N:KJT76.KJ.QJ74.Q6 AQ92.AT954.A.J93 843.763.T52.AK52 5.Q82.K9863.T874",
    ]))
    write_file("past/teams.LIN", concat([
      "vg|Club teams,1,I,7,9,Home,0,Away,0|\r\n",
      "pn|a,b,c,d,e,f,g,h|pg||\r\n",
      "qx|o7|st||md|1SK954HJDT8764CJT5,SQT6HQ62DKQ932CK6,SA872H9874DJCA942,|sv|b|mb|1N|mb|p|mb|p|mb|p|nt|md is the key for a deal|pg||\r\n",
      "qx|c7|st||md|1SK954HJDT8764CJT5,SQT6HQ62DKQ932CK6,SA872H9874DJCA942,SJ3HAKT53DA5CQ873|sv|b|mb|p|pg||\r\n",
      "qx|o8|st||\r\n",
      "md|2SKT6DKQ9842C7543,SJ74HAQJ75DJCAQJ8,SQ52HT9832DT7CKT2,|sv|o|pg||\r\n",
      "QX|O9|MD|1c256d23jh6tks35tq,c389qd49ah237s28j,c47tkdtqh8qas679a|pg||\r\n",
    ]))
    write_file("past/notes.txt", "Tea at nine.\n")
    stdout = """
      EXACT REPEATS: all 52 cards match

      tonight.pbn boards 1-3 repeat past/teams.LIN boards 7-9, a run of 3
        exact: board 1 (line 2) is board 7 (line 3) unchanged
        exact: board 2 (line 5) is board 8 (line 6) with these changes
          seats: North to East, East to South, South to West, West to North
        exact: board 3 (line 8) is board 9 (line 7) with these changes
          suits: spades to hearts, hearts to spades

      Checked 4 planned boards and 3 archived boards.
      Passed over 1 file not named *.pbn, *.lin, *.dup or *.bri.
      Planned boards that repeat exactly: 3

      """
    expect run_command("tonight.pbn -a past") == CommandResult { exit_code: 1, stdout }
  })
}

test "a planned LIN file is numbered by its qx and ah pairs" with scenarios {
  with_tool(() => {
    write_file("online.lin", concat([
      "pn|a,b,c,d|st||md|2S8HJ8752DKQJ542CQ,SAK975HQT93DTC764,SQJ6HAK4D9763CAK2,|rh||ah|Board 12|sv|n|pg||\n",
      "pn|a,b,c,d|st||md|3ST3HT852DAT832C43,SKJ8HJ74DKQJ96CK9,SQ976542HAD7CAQJ5,|sv|b|pg||\n",
      "qx|o20,BOARD 20|rh||ah|Board 5|md|2SQT974HQ2DQJ4CJ53,S8HAT873D652CAT82,S62HK65DA873CKQ96,|pg||\n",
      "qx|o21|md|3SK976HT82D8432CA4,S4HJ7DJT975CK9862,SAQJT532H43DAQCQJ,|ah|Board 6|pg||\n",
    ]))
    write_file("past.pbn", pbn_text(1, [
      "N:QJ6.AK4.9763.AK2 T432.6.A8.JT9853 8.J8752.KQJ542.Q AK975.QT93.T.764",
      "N:Q976542.A.7.AQJ5 A.KQ963.54.T8762 T3.T852.AT832.43 KJ8.J74.KQJ96.K9",
      "N:62.K65.A873.KQ96 AKJ53.J94.KT9.74 QT974.Q2.QJ4.J53 8.AT873.652.AT82",
      "N:AQJT532.43.AQ.QJ 8.AKQ965.K6.T753 K976.T82.8432.A4 4.J7.JT975.K9862",
    ]))
    stdout = """
      EXACT REPEATS: all 52 cards match

      online.lin boards 12-13 repeat past.pbn boards 1-2, a run of 2
        exact: board 12 (line 1) is board 1 (line 2) unchanged
        exact: board 13 (line 2) is board 2 (line 5) unchanged

      online.lin boards 20-21 repeat past.pbn boards 3-4, a run of 2
        exact: board 20 (line 3) is board 3 (line 8) unchanged
        exact: board 21 (line 4) is board 4 (line 11) unchanged

      Checked 4 planned boards and 4 archived boards.
      Planned boards that repeat exactly: 4

      """
    expect run_command("online.lin -a past.pbn") == CommandResult { exit_code: 1, stdout }
  })
}

test "a LIN file is checked up to a bad key" with scenarios {
  with_tool(() => {
    write_file("tonight.pbn", pbn_text(1, [
      "N:Q3.K62.QT97.T962 T98742.7.K62.Q85 KJ65.QJT43.A85.4 A.A985.J43.AKJ73",
      "N:QT754.AK74.T72.K 2.QJT96.A84.A975 KJ963.32.953.QT6 A8.85.KQJ6.J8432",
      "N:QT85.T87.K53.A63 K62.A9.A64.JT942 J.KQJ62.QJT.K875 A9743.543.9872.Q",
      "N:AJT83.KQT.AJ62.3 K52.96.9873.Q864 74.J843.KQ5.J975 Q96.A752.T4.AKT2",
    ]))
    write_file("past.lin", concat([
      "qx|o1|md|3SKJ65HQJT43DA85C4,SAHA985DJ43CAKJ73,SQ3HK62DQT97CT962,ST98742H7DK62CQ8|pg||\n",
      "qx|o2|pg||\n",
      "qx|o3|md|3SKJ963H32D953CQT6,SA8H85DKQJ6CJ8432,SQT754HAK74DT72CK,|pg||\n",
      "st|md|3SJHKQJ62DQJTCK875,SA9743H543D9872CQ,SQT85HT87DK53CA63,|pg||\n",
      "qx|o5|md|3S74HJ843DKQ5CJ975,SQ96HA752DT4CAKT2,SAJT83HKQTDAJ62C3,|pg||\n",
    ]))
    stdout = """
      EXACT REPEATS: all 52 cards match

      tonight.pbn board 2 repeats past.lin board 3
        exact: board 2 (line 5) is board 3 (line 3) unchanged

      Checked 4 planned boards and 1 archived board.
      Planned boards that repeat exactly: 1
      THE CHECK IS INCOMPLETE: 3 problems in reading the deals.

      """
    stderr = "repeats: past.lin:1: board 1: C5 is missing\n"
      + "repeats: past.lin:2: board 2 has no deal\n"
      + "repeats: past.lin:4: this key isn't two letters, so the rest of the file is unread\n"
    expect run_command("tonight.pbn -a past.lin") == CommandResult { exit_code: 2, stdout, stderr }
  })
}

test "a dealing machine's boards are shown by their records" with scenarios {
  with_tool(() => {
    write_file("tonight.dup", records_of(156, [
      "031011121321222326343637430216202528293031333841475104060715182427323942495052",
      "030710111314182021313942470815171922242529303741444602040612163238404548495052",
      "010507080913162526343541470310192327282931323942495002041117183337384445464852",
    ]))
    write_file("past/may.BRI", records_of(128, [
      "010507080912162526343541470310192327282931323942495002041117183337384445464852",
      "031011121321222326343637430216202528293031333841475104060715182427323942495052",
      "020406121632384045484950520105092326272833343536435103071011131418202131394247",
      "010311161924253134354142470405060912131823394449505215172022263033363740434548",
    ]))
    stdout = """
      EXACT REPEATS: all 52 cards match

      tonight.dup boards 1-2 repeat past/may.BRI boards 2-3, a run of 2
        exact: board 1 (record 1) is board 2 (record 2) unchanged
        exact: board 2 (record 2) is board 3 (record 3) with these changes
          seats: North to South, East to West, South to North, West to East

      NEAR REPEATS: these match only if cards from 2 to 9 are ignored

      tonight.dup board 3 repeats past/may.BRI board 1
        near: board 3 (record 3) is board 1 (record 1) with these changes
          low cards: S3 North to West, S2 West to North

      Checked 3 planned boards and 4 archived boards.
      Planned boards that repeat exactly: 2
      Planned boards that repeat only if cards from 2 to 9 are ignored: 1

      """
    expect run_command("tonight.dup -a past -l 9") == CommandResult { exit_code: 1, stdout }
  })
}

test "a bad record and a short one are a problem each" with scenarios {
  with_tool(() => {
    write_file("tonight.pbn", pbn_text(1, [
      "N:Q2.A95.AK7532.93 975.J74.T98.AQJ7 AT64.QT82.6.KT64 KJ83.K63.QJ4.852",
      "N:Q98.A5.AQJ4.J983 T654.K32.T8762.5 J3.QJ97.5.AKQT76 AK72.T864.K93.42",
      "N:K954.72.T653.K64 J.JT653.AQ2.T875 Q73.A4.J87.AQ932 AT862.KQ98.K94.J",
      "N:T4.AJ5.AKJ43.QJ9 K53.KT832.T6.A62 AQ986.96.8752.87 J72.Q74.Q9.KT543",
    ]))
    write_file(
      "past.bri",
      records_of(128, [
        "031314192327283436383945510608101721243132334042434701050911161820263541444850",
        "030607142327293037434546510309101115252631333435394904121617192136404142444748",
        "020610112126313536384148500417182223252729394446474903081214243033344042455152",
      ])
        + "051114172327283037384243450210121518202526313540485201030607091922333436394647".pad_end(
          100
        ),
    )
    stdout = """
      EXACT REPEATS: all 52 cards match

      tonight.pbn board 1 repeats past.bri board 1
        exact: board 1 (line 2) is board 1 (record 1) unchanged

      tonight.pbn board 3 repeats past.bri board 3
        exact: board 3 (line 8) is board 3 (record 3) unchanged

      Checked 4 planned boards and 2 archived boards.
      Planned boards that repeat exactly: 2
      THE CHECK IS INCOMPLETE: 2 problems in reading the deals.

      """
    stderr = "repeats: past.bri: record 2: SQ is dealt twice\n"
      + "repeats: past.bri: record 4: this record has 100 bytes, not 128\n"
    expect run_command("tonight.pbn -a past.bri") == CommandResult { exit_code: 2, stdout, stderr }
  })
}

// Leaves out the files' endings, and the lines and records, which are all that's in brackets.
fn without_formats(report: Str) -> Text {
  var text = report.split('(').map(piece => piece.cut(')').1 else piece).join("")
  for ending in endings { text = text.replace(".{ending}", "") }
  text
}

test "the same boards give the same repeats and runs in any formats" (seed: u64) with scenarios {
  var rng = random.new(seed)
  options = ["", " -l 9", " -l K --fixed-seats", " --fixed-suits"][rng.below(4)]
  with_tool(() => {
    for name in ["new/a", "new/b", "past/a", "past/b"] {
      deals = samples.related_deals(seed, edit rng) + [samples.base_deal(seed)]
      ending = endings[rng.below(4)]
      write_deals("{name}.pbn", deals)
      DealFile { name: "mixed/{name}.{ending}", deals, seed }.write()
    }

    plain = run_command("new -a past{options}")
    mixed = run_command("mixed/new -a mixed/past{options}")
    expect (mixed.exit_code, mixed.stderr) == (1, "")
    expect without_formats(mixed.stdout).replace("mixed/", "") == without_formats(plain.stdout)
  })
}

test "a folder needs just one file of any format, however large" with scenarios {
  set_time_limit(120s)
  with_tool(() => {
    name = "set/big.{each("LIN", "dup", "Bri")}"
    write_deals(name, shuffles([6, 5]))
    expect run_command("fresh.pbn -a set").stdout.contains("repeats {name} board 2\n")

    // A PBN file of this size would be read a window at a time.
    repeat = DealFile { name, deals: shuffles([5]) }.bytes()
    write_file(
      name,
      if name.ends_with("LIN") {
        concat(["nt|{"-".repeat(300_000)}|", repeat])
      } else {
        repeat + DealFile { name, deals: shuffles([6]) }.bytes().repeat(2100)
      },
    )

    expect run_command("fresh.pbn -a set").stdout.contains("repeats {name} board 1\n")
  })
}
