// A set that's saved in several formats counts once, with or without --boards.
import random
import server/scenarios { CommandResult, run_command, write_file }
import ../main { with_tool }
import ../model { PlainChange, PlainDeal, shuffled_deal }
import ./deal_files {
  DealFile, endings, pbn_text, records_of, shuffles, wandering_numbers, write_deals,
}
import ./disk { make_link, respelled, set_mode }
import ./pairs { Pair }

test "a set that's saved in several formats counts once" with scenarios {
  with_tool(() => {
    write_file("tonight.bri", records_of(128, [
      "020509141619222329303844490106101218213233363945464707111524252628343541424852",
      "030607131516172124304144510409192031323336383943454901021018222325293437475052",
    ]))
    write_file("tonight.dup", records_of(156, [
      "020509141619222329303844490106101218213233363945464707111524252628343541424852",
      "030607131516172124304144510409192031323336383943454901021018222325293437475052",
    ]))
    write_file("tonight.pbn", pbn_text(13, [
      "N:KT6.AQ965.QJ3.T5 A953.T7.9852.987 84.K432.K76.KQ62 QJ72.J8.AT4.AJ43",
      "N:Q982.KQJ74.J.KT3 J6.98.T98532.J95 AK5.T653.Q74.742 T743.A2.AK6.AQ86",
    ]))
    write_file("past/may.bri", records_of(128, [
      "101620242930333439424347510206141517182627284445505201030407111319232540464849",
      "030506071520273336373943460409101125283031323441454912141819212426354244474852",
    ]))
    write_file("past/may.lin", concat([
      "qx|o1|md|3SAQJ842H953DCA865,ST763H76DT96543CK,S5HQ84DQJ872CQJ73,|rh||ah|Board 1|sv|o|pg||\n",
      "qx|o2|md|4S3HAT9742D6CQT762,SAK72HQJ65DQ3CA43,SQT98HK8DA8542CJ8,|rh||ah|Board 2|sv|o|pg||\n",
    ]))
    write_file("past/may.txt", "Pairs.\n")
    stdout = """
      Checked 2 planned boards and 2 archived boards.
      Passed over 1 file not named *.pbn, *.lin, *.dup or *.bri.
      Left out 3 files with the same name and deals as another.
      No repeats.

      """
    expect run_command("tonight.bri ./tonight.dup tonight.pbn -a past")
      == CommandResult { exit_code: 0, stdout }
  })
}

test "a set that's turned, cut short or in another folder isn't a twin" with scenarios {
  with_tool(() => {
    write_file("tonight.pbn", pbn_text(1, [
      "N:T9873.T2.J432.93 KJ642.J975.9.K65 5.Q86.AQT8765.Q7 AQ.AK43.K.AJT842",
    ]))
    write_file("past/may.pbn", pbn_text(1, [
      "N:T9873.T2.J432.93 KJ642.J975.9.K65 5.Q86.AQT8765.Q7 AQ.AK43.K.AJT842",
      "N:J.J85.KJ75.AJ642 K976.AT73.Q3.T95 AQ432.K942.96.73 T85.Q6.AT842.KQ8",
    ]))
    write_file("past/may.lin", concat([
      "qx|o1|md|3S5HQ86DAQT8765CQ7,SAQHAK43DKCAJT842,ST9873HT2DJ432C93,|rh||ah|Board 1|sv|o|pg||\n",
      "qx|o2|md|4SK976HAT73DQ3CT95,SAQ432HK942D96C73,ST85HQ6DAT842CKQ8,|rh||ah|Board 2|sv|o|pg||\n",
    ]))
    write_file("past/may.dup", records_of(156, [
      "050607081218263037383945510204091113171921233241484910162022272931333435364247",
      "050710162227313337394142460417202328303436404348505202060809141821252938444549",
    ]))
    write_file("past/may.bri", records_of(128, [
      "050607081218263037383945510204091113171921233241484910162022272931333435364247",
    ]))
    write_file("past/spare/may.dup", records_of(156, [
      "050607081218263037383945510204091113171921233241484910162022272931333435364247",
      "041720232830343640434850520206080914182125293844454901031112131519242632354751",
    ]))
    stdout = """
      EXACT REPEATS: all 52 cards match

      tonight.pbn board 1 repeats past/may.bri board 1
        exact: board 1 (line 2) is board 1 (record 1) unchanged

      tonight.pbn board 1 repeats past/may.lin board 1
        exact: board 1 (line 2) is board 1 (line 1) unchanged

      tonight.pbn board 1 repeats past/may.pbn board 1
        exact: board 1 (line 2) is board 1 (line 2) unchanged

      tonight.pbn board 1 repeats past/spare/may.dup board 1
        exact: board 1 (line 2) is board 1 (record 1) unchanged

      Checked 1 planned board and 7 archived boards.
      Left out 1 file with the same name and deals as another.
      Planned boards that repeat exactly: 1

      """
    expect run_command("tonight.pbn -a past") == CommandResult { exit_code: 1, stdout }
  })
}

test "a file with a problem isn't a twin, and nor are a planned and an archived one"
    with scenarios {
  with_tool(() => {
    write_file("may.dup", records_of(156, [
      "020812212631323840434451520104061719222428363739454703101113151620253034424849",
      "021516172021273134384648510103061118192335404143444907080910142628303336424547",
    ]))
    write_file("may.pbn", pbn_text(1, [
      "N:K73.72.T93.AJT32 AJ9.J964.K542.97 Q542.KQ83.J7.Q65 T86.AT5.AQ86.K84",
      "N:K.KQJ87.AT73.863 AQ94.T95.6.AKJT5 8765.A2.KJ85.Q97 JT32.643.Q942.42",
    ]))
    write_file(
      "may.bri",
      records_of(128, [
        "020812212631323840434451520104061719222428363739454703101113151620253034424849",
        "021516172021273134384648510103061118192335404143444907080910142628303336424547",
      ]) + "0102",
    )
    stdout = """
      EXACT REPEATS: all 52 cards match

      may.dup boards 1-2 repeat may.pbn boards 1-2, a run of 2
        exact: board 1 (record 1) is board 1 (line 2) unchanged
        exact: board 2 (record 2) is board 2 (line 5) unchanged

      may.dup boards 1-2 repeat may.bri boards 1-2, a run of 2
        exact: board 1 (record 1) is board 1 (record 1) unchanged
        exact: board 2 (record 2) is board 2 (record 2) unchanged

      Checked 2 planned boards and 4 archived boards.
      Planned boards that repeat exactly: 2
      THE CHECK IS INCOMPLETE: 1 problem in reading the deals.

      """
    stderr = "repeats: may.bri: record 3: this record has 4 bytes, not 128\n"
    expect run_command("may.dup -a may.pbn -a may.bri")
      == CommandResult { exit_code: 2, stdout, stderr }
  })
}

// Each kind has deal 4 just once, and no two kinds have exactly the same deals in the same order.
fn set_of_kind(kind: Int) -> List<PlainDeal> {
  (first, second) = (shuffled_deal(4), shuffled_deal(6))
  var near = second
  near.owners.swap(
    0,
    second.owners.find_where(seat => seat != second.owners[0]) else panic("a misdeal"),
  )
  match kind {
    0 => [first, second]
    1 => [second, first]
    2 => [first]
    3 => [first, near]
    4 => [first, second.changed(PlainChange { turns: 1, new_suits: [0, 1, 2, 3] })]
    else => [first, second.changed(PlainChange { turns: 0, new_suits: [1, 0, 2, 3] })]
  }
}

data Saved { stem: Text, ending: Text, kind: Int, has_problem: Bool }

fn Saved.path(self) -> Text { "{@stem}.{@ending}" }

fn Saved.is_left_out(self, among: [Saved]) -> Bool {
  not @has_problem and among.any(other => {
    (other.stem, other.kind, other.has_problem) == (@stem, @kind, false)
      and (endings.find(other.ending.lower_ascii()) else 0)
        < (endings.find(@ending.lower_ascii()) else 0)
  })
}

test "just the later twins are left out, and the rest keep their places" (seed: u64)
    with scenarios {
  with_tool(() => {
    var rng = random.new(seed), files = List<Saved>()
    for stem in ["club/b/c/may", "club/b/may.2", "club/b/may", "club2/May", "club2/may"] {
      for ending in ["DUP", "bri", "dup", "lin", "pbn"] {
        if stem != "club/b/c/may" and rng.below(2) == 0 { continue }
        kind = if rng.below(3) == 0 { rng.below(6) } else { 0 }
        file = Saved { stem, ending, kind, has_problem: rng.below(6) == 0 }
        damage = if file.has_problem { "\{" } else { "" }
        whole = DealFile { name: file.path(), deals: set_of_kind(kind), seed }.bytes()
        write_file(file.path(), concat([whole, damage]))
        files.push(file)
      }
    }

    // The files are reached through their folders, or else one by one, in any order and spelling.
    write_file("club2/notes.txt", "")
    var names = files.map(file => file.path()), named: List<Text> = ["club", "club2"]
    if rng.below(2) == 0 or not names.any(name => name.starts_with("club2")) {
      rng.shuffle(edit files)
      names = List.filled_by(
        files.size,
        at => respelled(files[at].path(), "{at}.{files[at].ending}", edit rng),
      )
      named = names
    }

    is_planned = rng.below(2) == 0
    write_deals("probe.pbn", shuffles([4]))
    run = run_command(
      if is_planned {
        "{named.join(" ")} -a probe.pbn -l K"
      } else {
        "probe.pbn -a {named.join(" -a ")} -l K"
      }
    )

    kept = List.filled_by(files.size, at => at).filter(at => not files[at].is_left_out(files))
    expect run.stdout.lines()
        .filter(line => line.contains("probe.pbn"))
        .map(line => "{line.words().list()[if is_planned { 0 } else { 4 }]}")
      == kept.map(at => names[at])

    boards = kept.sum(at => set_of_kind(files[at].kind).size)
    expect run.stdout.contains(" {boards} {if is_planned { "planned" } else { "archived" }} board")
    left_out = files.size - kept.size
    expect run.stdout.contains("Left out") == (left_out > 0)
    expect left_out == 0 or run.stdout.contains("Left out {left_out} file")
    expect run.stderr.lines().size == files.count(file => file.has_problem)
  })
}

test "a twin is known by where it really is, and may be named outright with any ending"
    with scenarios {
  with_tool(() => {
    deals = shuffles([6, 7])
    for ending in ["lin", "bri"] { write_deals("past/may.{ending}", deals) }

    name = each("past/may.txt", "past/may")
    write_deals(name, deals)
    make_link("past/may.bri", "latest.bri")
    make_link("past", "shelf")
    stdout = "Checked 2 planned boards and 2 archived boards.\n"
      + "Left out 2 files with the same name and deals as another.\nNo repeats.\n"
    expect run_command("fresh.pbn -a latest.bri -a shelf -a {name} -a past/may.lin")
      == CommandResult { stdout }
  })
}

test "a twin that's named outright is the one that's checked, and isn't passed over"
    with scenarios {
  with_tool(() => {
    write_file("tonight.dup", concat([
      "060810141719232930324042450407091112222536394348495201021315161824272831354144",
      "\u{6}975\u{3}AJ95\u{4}QJ9\u{5}AQ9\u{6}J8643\u{3}63\u{4}52\u{5}J652\u{6}AK2\u{3}KQT4\u{4}AKT6\u{5}KT\u{6}QT\u{3}872\u{4}8743\u{5}8743YN1  0  2 ",
      "051011131416263436404246480306070915182135373941475212172022252930313843444950",
      "\u{6}T542\u{3}AQ2\u{4}75\u{5}AQ86\u{6}Q986\u{3}KT7\u{4}642\u{5}K72\u{6}3\u{3}J863\u{4}QJT3\u{5}JT54\u{6}AKJ7\u{3}954\u{4}AK98\u{5}93YN1  0  2 ",
    ]))
    write_file("past/may.txt", pbn_text(5, [
      "N:JT.AQ984.953.K63 764.KJ32.J42.A72 Q9852.T.KQT6.Q54 AK3.765.A87.JT98",
      "N:T542.AQ2.75.AQ86 Q986.KT7.642.K72 3.J863.QJT3.JT54 AKJ7.954.AK98.93",
    ]))
    write_file("past/may.lin", concat([
      "qx|o1|md|3SQ9852HTDKQT6CQ54,SAK3H765DA87CJT98,SJTHAQ984D953CK63,|rh||ah|Board 1|sv|o|pg||\n",
      "qx|o2|md|4S3HJ863DQJT3CJT54,SAKJ7H954DAK98C93,ST542HAQ2D75CAQ86,|rh||ah|Board 2|sv|o|pg||\n",
    ]))
    stdout = """
      EXACT REPEATS: all 52 cards match

      tonight.dup board 2 repeats past/may.txt board 6
        exact: board 2 (record 2) is board 6 (line 5) unchanged

      Checked 2 planned boards and 2 archived boards.
      Left out 1 file with the same name and deals as another.
      Planned boards that repeat exactly: 1

      """
    expect run_command("tonight.dup -a past -a past/may.txt")
      == CommandResult { exit_code: 1, stdout }
  })
}

test "files with no deals, or that can't be read, are never left out as twins" with scenarios {
  with_tool(() => {
    for ending in endings {
      write_file("past/empty.{ending}", "")
      write_deals("past/may.{ending}", shuffles([5]))
    }

    set_mode("past/may.pbn", 0)
    set_mode("past/may.bri", 0)
    run = run_command("fresh.pbn -a past")
    expect run.stderr.lines().size == 6
    expect run.stdout.contains("fresh.pbn board 2 repeats past/may.lin board 1\n")
    expect run.stdout.contains("1 archived board.\nLeft out 1 file ")
  })
}

test "whichever calls the disk fails, a twin hides no deal" with scenarios {
  set_time_limit(120s)
  with_tool(() => {
    for ending in ["pbn", "dup"] {
      write_deals("new/june.{ending}", shuffles([7]))
      write_deals("past/may.{ending}", shuffles([7]))
    }

    whole = run_command("new -a past")
    expect whole.stdout.contains("Left out 2 files")
    more_than_all = 60
    passing = each(0..=more_than_all)
    scenarios.main_host().edit_disk((edit disk) => { disk.failing_calls = [passing] })
    run = run_command("new -a past")
    if run != whole {
      expect run.exit_code == 2 and run.stderr != "" and passing < more_than_all
      expect run.stdout.contains("THE CHECK IS INCOMPLETE")
    }
  })
}

test "twins are found by all their deals, and go by the numbers in each" with scenarios {
  with_tool(() => {
    deals = shuffles([6, 7, 8])
    DealFile { name: "new/may.pbn", deals, numbers: [25, 26, 27] }.write()
    write_deals("new/may.dup", deals)
    stdout = """
      Checked 2 planned boards and 0 archived boards.
      Skipped 1 planned board not chosen by --boards.
      Left out 1 file with the same name and deals as another.
      No repeats.

      """
    expect run_command("new --boards 26-48") == CommandResult { stdout }
    expect run_command("new --boards {each("1-26", "1-3")}")
      == CommandResult { stdout: "Checked 3 planned boards and 0 archived boards.\nNo repeats.\n" }
    expect run_command("new --boards 4-24").exit_code == 2

    // These two differ only in a board that's skipped.
    write_deals("new/may.pbn", [shuffled_deal(9), deals[1], deals[2]])
    expect run_command("new --boards 2-3").stdout
      .contains("new/may.pbn boards 2-3 repeat new/may.dup boards 2-3, a run of 2\n")
  })
}

test "a later twin checks the deals that only it chooses" with scenarios {
  with_tool(() => {
    write_file("next/t.pbn", pbn_text(3, [
      "N:975.AJ95.QJ9.AQ9 J8643.63.52.J652 AK2.KQT4.AKT6.KT QT.872.8743.8743",
      "N:T542.AQ2.75.AQ86 Q986.KT7.642.K72 3.J863.QJT3.JT54 AKJ7.954.AK98.93",
      "N:JT9.KQT.Q73.AT76 AQ74.AJ62.J52.85 863.54.K4.KQJ432 K52.9873.AT986.9",
      "N:T843.52.T97643.A AQ7.A873.AJ5.843 KJ96.K64.Q.KJ975 52.QJT9.K82.QT62",
      "N:KJ53.A8.KQ62.KJT AT942.76.T9743.9 87.KJT52.A85.Q42 Q6.Q943.J.A87653",
      "N:AJ87632.KT.AKT6. Q9.8762.Q753.Q42 KT4.AQ94.4.AK983 5.J53.J982.JT765",
    ]))
    write_file("next/t.dup", records_of(156, [
      "060810141719232930324042450407091112222536394348495201021315161824272831354144",
      "051011131416263436404246480306070915182135373941475212172022252930313843444950",
      "040506151618293438404447480103081114172226303639464907091223242837414243505152",
      "050711122326313234353738400103081420212527303646505102040609152224294143454749",
      "020410121420282935394143440105061113212231323437384507081517182326273336425052",
      "010407080912131518272831350306202122262934363842505202051114161924374041454651",
    ]))
    write_file("past.pbn", pbn_text(11, [
      "N:JT9.KQT.Q73.AT76 AQ74.AJ62.J52.85 863.54.K4.KQJ432 K52.9873.AT986.9",
      "N:T843.52.T97643.A AQ7.A873.AJ5.843 KJ96.K64.Q.KJ975 52.QJT9.K82.QT62",
    ]))
    stdout = """
      EXACT REPEATS: all 52 cards match

      next/t.dup boards 3-4 repeat past.pbn boards 11-12, a run of 2
        exact: board 3 (record 3) is board 11 (line 2) unchanged
        exact: board 4 (record 4) is board 12 (line 5) unchanged

      Checked 4 planned boards and 2 archived boards.
      Skipped 2 planned boards not chosen by --boards.
      Planned boards that repeat exactly: 2

      """
    expect run_command("next -a past.pbn --boards 1-4") == CommandResult { exit_code: 1, stdout }
  })
}

test "a deal is checked in the first twin that chooses it, and a twin with none is left out"
    with scenarios {
  with_tool(() => {
    write_file("next/t.pbn", pbn_text(3, [
      "N:KT85.Q985.A.J652 J42.762.KJT72.AK AQ93.KJ43.43.QT7 76.AT.Q9865.9843",
      "N:QT2.652.Q87.KQ96 98.AJ983.A943.J8 AJ74.Q4.K.AT7532 K653.KT7.JT652.4",
      "N:KQ8.A62.A7.KQ962 A7542.T87.J8.JT4 JT.QJ95.Q954.875 963.K43.KT632.A3",
      "N:9842.QJ842.AKJ5. QJT3.AK5.Q963.Q9 K76.T963.74.J842 A5.7.T82.AKT7653",
    ]))
    write_file("next/t.dup", records_of(156, [
      "020507101619202327434849520411132122262830313439404101030612151724253738424447",
      "030513222326293334414245480607141719202527323738434601040811162428404447495152",
      "020307142226273441424548520108101113182021303343445004051617192329323637464749",
      "060711131617202426272830360304051214152329323538424502080918192225343743465052",
    ]))
    write_file("next/t.bri", records_of(128, [
      "020507101619202327434849520411132122262830313439404101030612151724253738424447",
      "030513222326293334414245480607141719202527323738434601040811162428404447495152",
      "020307142226273441424548520108101113182021303343445004051617192329323637464749",
      "060711131617202426272830360304051214152329323538424502080918192225343743465052",
    ]))
    write_file("past.pbn", pbn_text(11, [
      "N:QT2.652.Q87.KQ96 98.AJ983.A943.J8 AJ74.Q4.K.AT7532 K653.KT7.JT652.4",
      "N:KQ8.A62.A7.KQ962 A7542.T87.J8.JT4 JT.QJ95.Q954.875 963.K43.KT632.A3",
    ]))
    stdout = """
      EXACT REPEATS: all 52 cards match

      next/t.dup board 3 repeats past.pbn board 12
        exact: board 3 (record 3) is board 12 (line 5) unchanged

      next/t.pbn board 4 repeats past.pbn board 11
        exact: board 4 (line 5) is board 11 (line 2) unchanged

      Checked 4 planned boards and 2 archived boards.
      Left out 1 file with the same name and deals as another.
      Planned boards that repeat exactly: 2

      """
    expect run_command("next -a past.pbn --boards 1-4") == CommandResult { exit_code: 1, stdout }
  })
}

test "a LIN file that's numbered from 2 leaves just one deal to its DUP twin" with scenarios {
  with_tool(() => {
    write_file("next/t.lin", concat([
      "qx|o2|md|4S86HJTD86CAT87642,SQ72H9874DK72CKJ9,SAKJT53H6DJT54C53,|rh||ah|Board 2|sv|o|pg||\n",
      "qx|o3|md|1S765HAT76DQ65CKQ2,SKQJ94HKQ9DA43C86,ST82HJ85432DKCT53,|rh||ah|Board 3|sv|o|pg||\n",
      "qx|o4|md|2SAK9864H8DA52C873,SJ2HAK632DKT3CT64,SQ73HT9754DQJCQJ2,|rh||ah|Board 4|sv|o|pg||\n",
      "qx|o5|md|3ST92H86DQ862CJ932,S65HAKJ7DK43CAKT4,SAKQ743HQ54DA7C85,|rh||ah|Board 5|sv|o|pg||\n",
      "qx|o6|md|4S8763HT63DT8CKJ42,SK9HQ4DAKJ963CQ53,SQJ52HKJD754CAT87,|rh||ah|Board 6|sv|o|pg||\n",
    ]))
    write_file("next/t.dup", concat([
      "010204051012223031363749510611141516232526272932384207091718333540444647485052",
      "\u{6}AKJT53\u{3}6\u{4}JT54\u{5}53\u{6}94\u{3}AKQ532\u{4}AQ93\u{5}Q\u{6}86\u{3}JT\u{4}86\u{5}AT87642\u{6}Q72\u{3}9874\u{4}K72\u{5}KJ9YN1  0  5 ",
      "050713172023242526284449510112303132333439404345475008091014182122293536414252",
      "\u{6}T82\u{3}J85432\u{4}K\u{5}T53\u{6}A3\u{3}\u{4}JT9872\u{5}AJ974\u{6}765\u{3}AT76\u{4}Q65\u{5}KQ2\u{6}KQJ94\u{3}KQ9\u{4}A43\u{5}86YN1  0  5 ",
      "030812181921232429304243520510161732333435374041454901020607091120273639464751",
      "\u{6}Q73\u{3}T9754\u{4}QJ\u{5}QJ2\u{6}T5\u{3}QJ\u{4}98764\u{5}AK95\u{6}AK9864\u{3}8\u{4}A52\u{5}873\u{6}J2\u{3}AK632\u{4}KT3\u{5}T64YN1  0  5 ",
      "010203081112162324273446490407181925263031323642474805061320222933353943455152",
      "\u{6}AKQ743\u{3}Q54\u{4}A7\u{5}85\u{6}J8\u{3}T932\u{4}JT95\u{5}Q76\u{6}T92\u{3}86\u{4}Q862\u{5}J932\u{6}65\u{3}AKJ7\u{4}K43\u{5}AKT4YN1  0  5 ",
      "030410131517343637404446470105111419202123262939454807080912182225313341435052",
      "\u{6}QJ52\u{3}KJ\u{4}754\u{5}AT87\u{6}AT4\u{3}A98752\u{4}Q2\u{5}96\u{6}8763\u{3}T63\u{4}T8\u{5}KJ42\u{6}K9\u{3}Q4\u{4}AKJ963\u{5}Q53YN1  0  5 ",
    ]))
    write_file(
      "next/t.bri",
      [
        "010204051012223031363749510611141516232526272932384207091718333540444647485052",
        "050713172023242526284449510112303132333439404345475008091014182122293536414252",
        "030812181921232429304243520510161732333435374041454901020607091120273639464751",
        "010203081112162324273446490407181925263031323642474805061320222933353943455152",
        "030410131517343637404446470105111419202123262939454807080912182225313341435052",
      ]
        .map(cards => cards.pad_end(110) + "\u{0}".repeat(18))
        .join(""),
    )
    write_file("past.pbn", pbn_text(21, [
      "N:AKJT53.6.JT54.53 94.AKQ532.AQ93.Q 86.JT.86.AT87642 Q72.9874.K72.KJ9",
      "N:T82.J85432.K.T53 A3..JT9872.AJ974 765.AT76.Q65.KQ2 KQJ94.KQ9.A43.86",
      "N:Q73.T9754.QJ.QJ2 T5.QJ.98764.AK95 AK9864.8.A52.873 J2.AK632.KT3.T64",
      "N:AKQ743.Q54.A7.85 J8.T932.JT95.Q76 T92.86.Q862.J932 65.AKJ7.K43.AKT4",
      "N:QJ52.KJ.754.AT87 AT4.A98752.Q2.96 8763.T63.T8.KJ42 K9.Q4.AKJ963.Q53",
    ]))
    stdout = """
      EXACT REPEATS: all 52 cards match

      next/t.dup board 4 repeats past.pbn board 24
        exact: board 4 (record 4) is board 24 (line 11) unchanged

      next/t.lin boards 2-4 repeat past.pbn boards 21-23, a run of 3
        exact: board 2 (line 1) is board 21 (line 2) unchanged
        exact: board 3 (line 2) is board 22 (line 5) unchanged
        exact: board 4 (line 3) is board 23 (line 8) unchanged

      Checked 4 planned boards and 5 archived boards.
      Skipped 1 planned board not chosen by --boards.
      Left out 1 file with the same name and deals as another.
      Planned boards that repeat exactly: 4

      """
    expect run_command("next -a past.pbn --boards 2-4") == CommandResult { exit_code: 1, stdout }
  })
}

test "each deal that any twin chooses is checked once, in the first that does" (seed: u64)
    with scenarios {
  with_tool(() => {
    // Every deal is archived, so the report shows where each was checked.
    var rng = random.new(seed)
    deals = List.filled_by(1 + rng.below(6), at => shuffled_deal(u64(at)))
    past = DealFile { name: "past.pbn", deals }
    past.write()
    absent = [rng.below(6), rng.below(6)].map(at => endings.get(at) else "")
    var twins = List<DealFile>()
    for ending in endings.filter(ending => not absent.has(ending)) {
      var twin = DealFile { name: "new/may.{ending}", deals, seed }
      if ending == "pbn" or ending == "lin" {
        twin.numbers = wandering_numbers(rng.below(10), deals.size, edit rng)
      }

      twin.write()
      twins.push(twin)
    }

    from = rng.below(8)
    to = from + rng.below(6)
    checked = past.boards().filter_map(earlier => {
      copies = twins.map(twin => twin.boards()[earlier.position])
      first = try copies.first_where(board => from <= board.number <= to)
      some(Pair { planned: first, earlier, label: "exact" })
    })

    var names = twins.map(twin => twin.name)
    rng.shuffle(edit names)
    planned = if rng.below(2) == 0 { "new" } else { names.join(" ") }
    run = run_command("{planned} -a past.pbn --boards {from}-{to}")
    lines = run.stdout.lines().map(line => "{line}")
    expect lines.filter(line => line.starts_with("  ")).sorted()
      == checked.map(pair => "{pair.shown()} unchanged").sorted()
    used = checked.map(pair => pair.planned.file)
    for twin in twins { expect run.stdout.contains(twin.name) == used.has(twin.name) }

    skipped = deals.size - checked.size
    left_out = twins[1..].count(twin => not used.has(twin.name))
    expect run.stdout.contains("Checked {checked.size} planned board")
    expect run.stdout.contains("Skipped {skipped} planned board") == (skipped > 0)
    expect run.stdout.contains("Skipped") == (skipped > 0)
    expect run.stdout.contains("Left out {left_out} file") == (left_out > 0)
    expect run.stdout.contains("Left out") == (left_out > 0)
    expect run.exit_code == if checked.is_empty() { 2 } else { 1 }
  })
}

test "a deal that's twice in a set is a repeat, though two twins check it" with scenarios {
  with_tool(() => {
    deals = shuffles([6, 7, 6])
    DealFile { name: "new/may.pbn", deals, numbers: [3, 4, 5] }.write()
    write_deals("new/may.dup", deals)
    expect run_command("new --boards 3").stdout.lines().filter(line => line.starts_with("new/"))
      == ["new/may.pbn board 3 repeats new/may.dup board 3"]
  })
}
