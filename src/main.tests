// These tests run the real main on a simulated machine.
import server/scenarios { CommandResult, run_command }

with scenarios

const example: [u8] = embed "../examples/bicycle.txt"

fn run(input: Str = "", arguments: Str = "", files: [(Str, [u8])] = []) -> CommandResult {
  var result = CommandResult {}
  scenarios.run(main, autostart: false, files: files, () => {
    result = run_command(arguments, input: input)
  })

  result
}

// ---- Input, output and exit codes

test "sound claims exit with 0" {
  for arguments in ["", "-"] {
    expect run("1. A pin.", arguments: arguments)
      == CommandResult { stdout: "1 claim, 0 findings\n" }
  }
}

test "findings exit with 1" {
  bike = """
    1. A bike.
    2. The bike of claim 1, further comprising a bell.
    3. The bike of claim 1 or 2, further comprising a lamp and
       the bell.
    """
  stdout = """
    bike:4:4: claim 3: missing: "the bell" has no introduction; claim 2 has one, but isn't inherited [chain 1 > 3]
    3 claims, 1 finding

    """
  expect run(arguments: "bike", files: [("bike", bike)]) == CommandResult { exit_code: 1, stdout }
}

test "the example prints each finding that the README shows, in order" {
  stdout = """
    <stdin>:12:41: claim 4: missing: "the brake" has no introduction; claim 2 has one, but isn't inherited [chain 1 > 3 > 4]
    <stdin>:14:36: claim 5: ambiguous: "the wheel" could be the front wheel of claim 1 or the rear wheel of claim 1 [chain 1 > 5]
    <stdin>:16:71: claim 6: broader: the diameter of the front wheel, 26 to 28 inches, reaches outside "between 600 and 700 mm" in claim 1 [chain 1 > 2 > 6]
    <stdin>:18:74: claim 7: contradictory: the material of the frame, aluminum, contradicts "steel" in claim 3 [chain 1 > 3 > 7]
    <stdin>:20:1: claim 8: redundant: it adds nothing to claim 3
    <stdin>:20:62: claim 8: broader: the material of the frame, steel or aluminum, reaches outside "steel" in claim 3 [chain 1 > 3 > 8]
    8 claims, 6 findings

    """
  expect run(example.utf8_lossy()) == CommandResult { exit_code: 1, stdout }
}

test "input that can't be read exits with 2" {
  stderr = """
    <stdin>:1:6: expected the name of a part, but found "?"
    claimcheck: the claims can't be read, so nothing was checked

    """
  expect run("1. A ?") == CommandResult { exit_code: 2, stderr }
  expect run(arguments: "x")
    == CommandResult { exit_code: 2, stderr: "claimcheck: \"x\": no such file or folder\n" }
  expect run(arguments: "latin", files: [("latin", [u8(0xe9)])])
    == CommandResult { exit_code: 2, stderr: "claimcheck: latin isn't UTF-8 text\n" }
}

test "a claim that can't be read keeps the others from passing" {
  input =
    "1. A tool comprising a rod. 2. The tool of claim 1, wherein the rod is coupled to this frame."
  stderr = """
    <stdin>:1:83: expected "a" or "the", but found "this"
    claimcheck: the claims can't be read, so nothing was checked

    """
  for arguments in ["", "--show 1"] {
    expect run(input, arguments: arguments) == CommandResult { exit_code: 2, stderr }
  }
}

test "a file's findings have its path, and say why each reference is missing" {
  clamp = """
    1. A clamp comprising a jaw coupled to the screw, and a screw.
    2. The clamp of claim 1, further comprising a pad.
    3. The clamp of claim 1, characterized in that the pad is made of rubber.
    4. The vise of claim 1, wherein the jaw is flat.
    """
  stdout = """
    drafts/clamp.txt:1:40: claim 1: missing: "the screw" has no introduction until later in this claim
    drafts/clamp.txt:3:48: claim 3: missing: "the pad" has no introduction; claim 2 has one, but isn't inherited [chain 1 > 3]
    drafts/clamp.txt:4:4: claim 4: missing: claim 1 is for the clamp, not "the vise" [chain 1 > 4]
    4 claims, 3 findings

    """
  expect run(arguments: "drafts/clamp.txt", files: [("drafts/clamp.txt", clamp)])
    == CommandResult { exit_code: 1, stdout }
}

// ---- --show

test "--show lists what each chain gathers" {
  input = """
    1. A bike having a mass of less than 9 kg.
    2. The bike of claim 1, further comprising a bell made of tin or brass.
    3. The bike of claim 1 or 2, wherein the bell is made of brass.
    """
  stdout = """
    chain 1 > 3
      bike (claim 1)
        mass: less than 9 kg (claim 1)
      "the bell", which doesn't resolve
        material: brass (claim 3)
    chain 1 > 2 > 3
      bike (claim 1)
        mass: less than 9 kg (claim 1)
      bell (claim 2)
        material: tin or brass (claim 2)
        material: brass (claim 3)

    """
  expect run(input, arguments: "--show 3") == CommandResult { stdout }
  expect run(input, arguments: "--show 4")
    == CommandResult { exit_code: 2, stderr: "claimcheck: there is no claim 4\n" }
}

test "--show lists a range under its property's full name, if it has just one" {
  input = """
    1. A tool comprising a rod having an outer diameter of 5 to 10 mm, wherein the thickness of the
       rod is 1 to 2 mm.
    2. The tool of claim 1, wherein the diameter of the rod is 6 to 8 mm.
    3. The tool of claim 2, wherein the inner diameter of the rod is 2 mm.
    4. The tool of claim 3, wherein the diameter of the rod is 7 mm.
    """
  gathered = """
      tool (claim 1)
      rod (claim 1)
        outer diameter: 5 to 10 mm (claim 1)
        thickness: 1 to 2 mm (claim 1)
        outer diameter: 6 to 8 mm (claim 2)
        inner diameter: 2 mm (claim 3)
    """
  unresolved = """
      "the diameter of the rod", which doesn't resolve
        diameter: 7 mm (claim 4)
    """
  expect run(input, arguments: "--show 3")
    == CommandResult { stdout: "chain 1 > 2 > 3\n{gathered}\n" }
  expect run(input, arguments: "--show 4")
    == CommandResult { stdout: "chain 1 > 2 > 3 > 4\n{gathered}\n{unresolved}\n" }
}

test "--show gives a part the owner that it has on each chain" {
  input = """
    1. A bike.
    2. The bike of claim 1, further comprising a disc brake.
    3. The bike of claim 1 or 2, wherein the brake has a parking brake and a pad.
    """
  stdout = """
    chain 1 > 3
      bike (claim 1)
      parking brake (claim 3)
      pad (claim 3)
    chain 1 > 2 > 3
      bike (claim 1)
      disc brake (claim 2)
      parking brake of the disc brake (claim 3)
      pad of the disc brake (claim 3)

    """
  expect run(input, arguments: "--show 3") == CommandResult { stdout }
}

test "--show follows a part through the names of its owners" {
  input = """
    1. A tool comprising a shaft having a first end and a second end, a drive rod having a tip, and a nut.
    2. The tool of claim 1, wherein the tip of the rod defines a groove, and the depth of the groove of the tip is 1 mm.
    3. The tool of claim 2, further comprising an inner nut of the nut, the groove of the rod being steel.
    """
  gathered = """
      tool (claim 1)
      shaft (claim 1)
      first end of the shaft (claim 1)
      second end of the shaft (claim 1)
      drive rod (claim 1)
      tip of the drive rod (claim 1)
      nut (claim 1)
      groove of the tip of the drive rod (claim 2)
        depth: 1 mm (claim 2)
    """
  added = """
      inner nut of the nut (claim 3)
      "the groove of the rod", which doesn't resolve
        material: steel (claim 3)
    """
  expect run(input, arguments: "--show 2") == CommandResult { stdout: "chain 1 > 2\n{gathered}\n" }
  expect run(input, arguments: "--show 3")
    == CommandResult { stdout: "chain 1 > 2 > 3\n{gathered}\n{added}\n" }
}

test "--show lists a limit whose part or property doesn't resolve apart from the others" {
  input = """
    1. A tool comprising a tube having an inner diameter of 4 mm and an outer diameter of 6 mm.
    2. The tool of claim 1, further comprising a cap.
    3. The tool of claim 1 or 2, wherein the cap is made of brass and the diameter of the tube is 5 mm.
    """
  stdout = """
    chain 1 > 3
      tool (claim 1)
      tube (claim 1)
        inner diameter: 4 mm (claim 1)
        outer diameter: 6 mm (claim 1)
      "the cap", which doesn't resolve
        material: brass (claim 3)
      "the diameter of the tube", which doesn't resolve
        diameter: 5 mm (claim 3)
    chain 1 > 2 > 3
      tool (claim 1)
      tube (claim 1)
        inner diameter: 4 mm (claim 1)
        outer diameter: 6 mm (claim 1)
      cap (claim 2)
        material: brass (claim 3)
      "the diameter of the tube", which doesn't resolve
        diameter: 5 mm (claim 3)

    """
  expect run(input, arguments: "--show 3") == CommandResult { stdout }
}

// ---- References and owners

test "parts that are named by their owners pass" {
  input = """
    1. A valve comprising: a housing defining a bore; a shaft having a first end and a second end; and a rod having a first end.
    2. The valve of claim 1, wherein the first end of the shaft is threaded.
    3. The valve of claim 1, wherein an outer surface of the shaft includes a groove.
    4. The valve of claim 3, wherein the first end of the rod is disposed in the bore of the housing, and the groove of the outer surface of the shaft is annular.
    """
  stdout = """
    4 claims, 0 findings

    """
  expect run(input) == CommandResult { stdout }
}

test "a phrase with an owner is reported whole, unless it's the owner that fails" {
  input = """
    1. A tool comprising: a shaft having a first end and a second end; and a rod having a first end.
    2. The tool of claim 1, wherein the first end is flat.
    3. The tool of claim 1, wherein the second end of the rod is flat.
    4. The tool of claim 1, wherein the end of the shaft is flat.
    5. The tool of claim 1, wherein the end of the rod is flat.
    6. The tool of claim 1, wherein the first end of the lever is flat.
    """
  stdout = """
    <stdin>:2:33: claim 2: ambiguous: "the first end" could be the first end of the shaft of claim 1 or the first end of the rod of claim 1 [chain 1 > 2]
    <stdin>:3:33: claim 3: missing: "the second end of the rod" has no introduction [chain 1 > 3]
    <stdin>:4:33: claim 4: ambiguous: "the end of the shaft" could be the first end of the shaft of claim 1 or the second end of the shaft of claim 1 [chain 1 > 4]
    <stdin>:6:50: claim 6: missing: "the lever" has no introduction [chain 1 > 6]
    6 claims, 4 findings

    """
  expect run(input) == CommandResult { exit_code: 1, stdout }
}

test "an owner's part can be missing on one chain, and reach outside on another" {
  input = """
    1. A tool comprising a shaft and a rod.
    2. The tool of claim 1, wherein the shaft has a tip having a length of 5 to 10 mm.
    3. The tool of claim 1, wherein the rod has a tip having a length of 1 to 2 mm.
    4. The tool of claim 2 or 3, wherein the length of the tip of the shaft is 8 to 12 mm.
    """
  stdout = """
    <stdin>:4:52: claim 4: missing: "the tip of the shaft" has no introduction [chain 1 > 3 > 4]
    <stdin>:4:76: claim 4: broader: the length of the tip of the shaft, 8 to 12 mm, reaches outside "5 to 10 mm" in claim 2 [chain 1 > 2 > 4]
    4 claims, 2 findings

    """
  expect run(input) == CommandResult { exit_code: 1, stdout }
}

test "limits and repeats follow each of two parts with one name" {
  input = """
    1. A tool comprising a shaft made of steel and having a tip having a diameter of 2 to 4 mm.
    2. The tool of claim 1, wherein the tip of the shaft is made of rubber.
    3. The tool of claim 2, wherein the tip is made of rubber.
    4. The tool of claim 1, further comprising a rod having a tip having a diameter of 8 to 9 mm.
    5. The tool of claim 4, wherein the tip of the shaft has a diameter of 8 mm.
    6. The tool of claim 4, wherein the diameter of the tip of the rod is 8 mm.
    """
  stdout = """
    <stdin>:3:1: claim 3: redundant: it adds nothing to claim 2
    <stdin>:5:72: claim 5: contradictory: the diameter of the tip of the shaft, 8 mm, contradicts "2 to 4 mm" in claim 1 [chain 1 > 4 > 5]
    6 claims, 2 findings

    """
  expect run(input) == CommandResult { exit_code: 1, stdout }
}

test "a name is a duplicate unless another owner has it" {
  input = """
    1. A tool comprising: a latch having a spring; and a lever.
    2. The tool of claim 1, wherein the lever has a spring.
    3. The tool of claim 1, further comprising a spring.
    4. The tool of claim 1, wherein a spring of the latch is flat.
    5. The tool of claim 1, wherein the lever is coupled to a spring.
    """
  stdout = """
    <stdin>:3:44: claim 3: duplicate: "spring" is introduced again, after the spring of the latch of claim 1 [chain 1 > 3]
    <stdin>:4:33: claim 4: duplicate: "spring" is introduced again, after the spring of the latch of claim 1 [chain 1 > 4]
    <stdin>:5:57: claim 5: duplicate: "spring" is introduced again, after the spring of the latch of claim 1 [chain 1 > 5]
    5 claims, 3 findings

    """
  expect run(input) == CommandResult { exit_code: 1, stdout }
}

test "a property with no range is refused, and not taken for a part" {
  input = """
    1. A tool comprising a slot and a rod having a length of 5 mm.
    2. The tool of claim 1, wherein the slot extends along the length of the rod.
    """
  stderr = """
    <stdin>:2:56: "length" names a property, so it needs "is" and a range
    claimcheck: the claims can't be read, so nothing was checked

    """
  expect run(input) == CommandResult { exit_code: 2, stderr }
}

test "parts in the plural define a part of their own" {
  input = """
    1. A clamp comprising a plurality of jaws.
    2. The clamp of claim 1, wherein the jaws define a gap.
    3. The clamp of claim 2, wherein the gap of the jaws has a width of 2 mm.
    """
  expect run(input) == CommandResult { stdout: "3 claims, 0 findings\n" }
}

// ---- Ranges, materials and repeats

test "a file's definitions add to the common materials" {
  input = """
    Inconel is a kind of metal.
    1. A tool comprising a rod made of a metal and a seal made of a polymer.
    2. The tool of claim 1, wherein the rod is made of stainless steel.
    3. The tool of claim 1, wherein the rod is wood.
    4. The tool of claim 1, wherein the seal is made of silicone or nylon.
    5. The tool of claim 1, wherein the rod is made of inconel or brass.
    """
  stdout = """
    <stdin>:4:44: claim 3: contradictory: the material of the rod, wood, contradicts "a metal" in claim 1 [chain 1 > 3]
    5 claims, 1 finding

    """
  expect run(input) == CommandResult { exit_code: 1, stdout }
}

test "a part's material is judged however it's spelled" {
  input = """
    1. A tool comprising a rod made of aluminum.
    2. The tool of claim 1, wherein a material of the rod is wood.
    3. The tool of claim 1, wherein the rod is made of aluminium.
    """
  stdout = """
    <stdin>:2:58: claim 2: contradictory: the material of the rod, wood, contradicts "aluminum" in claim 1 [chain 1 > 2]
    <stdin>:3:1: claim 3: redundant: it adds nothing to claim 1
    3 claims, 2 findings

    """
  expect run(input) == CommandResult { exit_code: 1, stdout }
}

test "ranges are compared across units, and reported if they can't be or are empty" {
  input = """
    1. A heater comprising a rod having a length of 25.4 to 50.8 mm and a temperature of at least 0 °C but less than 100 °C.
    2. The heater of claim 1, wherein the length of the rod is 1 to 2 inches.
    3. The heater of claim 1, wherein the temperature of the rod is 32 to 212 °F.
    4. The heater of claim 1, wherein the length of the rod is 30 g.
    5. The heater of claim 1, wherein the length of the rod is 4 to 3 cm.
    """
  stdout = """
    <stdin>:2:1: claim 2: redundant: it adds nothing to claim 1
    <stdin>:3:1: claim 3: redundant: it adds nothing to claim 1
    <stdin>:3:65: claim 3: broader: the temperature of the rod, 32 to 212 °F, reaches outside "at least 0 °C but less than 100 °C" in claim 1 [chain 1 > 3]
    <stdin>:4:60: claim 4: incomparable: the length of the rod, 30 g, can't be compared with "25.4 to 50.8 mm" in claim 1 [chain 1 > 4]
    <stdin>:5:60: claim 5: contradictory: the length of the rod, 4 to 3 cm, allows no value
    5 claims, 5 findings

    """
  expect run(input) == CommandResult { exit_code: 1, stdout }
}

test "a claim that repeats any one of its parents is redundant" {
  input = """
    1. A brake comprising a rim and a pad engaging the rim and having a width of at least 5 mm.
    2. The brake of claim 1, wherein the width of the pad is 5 to 9 mm.
    3. The brake of claim 1, wherein the pad engages the rim.
    4. The brake of claim 1 or 2, wherein the width of the pad is 0.5 to 0.9 cm.
    5. The brake of claim 4, wherein the width of the pad is 5 to 9 mm.
    """
  stdout = """
    <stdin>:3:1: claim 3: redundant: it adds nothing to claim 1
    <stdin>:4:1: claim 4: redundant: it adds nothing to claim 2
    <stdin>:5:1: claim 5: redundant: it adds nothing to claim 4
    5 claims, 3 findings

    """
  expect run(input, arguments: "-") == CommandResult { exit_code: 1, stdout }
}

// ---- Lists that use semicolons

test "an item keeps a part that follows `, and`" {
  input = """
    1. A drive comprising: a motor; a shaft having a first end coupled to the motor, and a second end; and a rod having a first end, and a second end.
    2. The drive of claim 1, wherein the second end of the shaft is threaded.
    3. The drive of claim 2, wherein the second end of the rod is threaded.
    """
  stdout = "3 claims, 0 findings\n"
  expect run(input) == CommandResult { stdout }
}

test "an item keeps a part that follows a measurement" {
  input = """
    1. A catheter comprising: a shaft having a length of 90 to 150 cm and a distal end; a guidewire having a diameter of 0.3 to 0.9 mm and a distal end; and a hub.
    2. The catheter of claim 1, wherein the distal end of the shaft is tapered.
    3. The catheter of claim 1, wherein the distal end of the catheter is tapered.
    """
  stdout = """
    <stdin>:3:37: claim 3: missing: "the distal end of the catheter" has no introduction [chain 1 > 3]
    3 claims, 1 finding

    """
  expect run(input) == CommandResult { exit_code: 1, stdout }
}

test "an item keeps a part that follows `further defining`" {
  input = """
    1. A valve comprising: a housing defining a bore and further defining a port having a diameter of 2 to 4 mm; and a stem.
    2. The valve of claim 1, wherein the diameter of the port of the housing is 3 to 5 mm.
    """
  stdout = """
    <stdin>:2:77: claim 2: broader: the diameter of the port of the housing, 3 to 5 mm, reaches outside "2 to 4 mm" in claim 1 [chain 1 > 2]
    2 claims, 1 finding

    """
  expect run(input) == CommandResult { exit_code: 1, stdout }
}

test "each item's stretch is its own, up to `further comprising`" {
  input = """
    1. A tool comprising: a housing having a top having a hole, and a bottom having a hole; a rod having a length of 5 mm, a tip, and a diameter of 2 mm; and a nut having a thread and a face and a slot, and further comprising a cap.
    """
  stdout = """
    chain 1
      tool (claim 1)
      housing (claim 1)
      top of the housing (claim 1)
      hole of the top of the housing (claim 1)
      bottom of the housing (claim 1)
      hole of the bottom of the housing (claim 1)
      rod (claim 1)
        length: 5 mm (claim 1)
        diameter: 2 mm (claim 1)
      tip of the rod (claim 1)
      nut (claim 1)
      thread of the nut (claim 1)
      face of the nut (claim 1)
      slot of the nut (claim 1)
      cap (claim 1)

    """
  expect run(input, arguments: "--show 1") == CommandResult { stdout }
}

test "a dependent claim's items keep their parts too" {
  input = """
    1. A tool comprising a base.
    2. The tool of claim 1, wherein the base comprises: a rod having a length of 5 mm and a tip; and a cap having a rim and further including a vent.
    """
  stdout = """
    chain 1 > 2
      tool (claim 1)
      base (claim 1)
      rod of the base (claim 2)
        length: 5 mm (claim 2)
      tip of the rod of the base (claim 2)
      cap of the base (claim 2)
      rim of the cap of the base (claim 2)
      vent of the cap of the base (claim 2)

    """
  expect run(input, arguments: "--show 2") == CommandResult { stdout }
}

test "a semicolon leads to the outer list once an item's colon list has had its `and`" {
  input = """
    1. A tool comprising: a housing including: a top, and a bottom; a rod and a pin; and a nut.
    """
  stdout = """
    chain 1
      tool (claim 1)
      housing (claim 1)
      top of the housing (claim 1)
      bottom of the housing (claim 1)
      rod (claim 1)
      pin (claim 1)
      nut (claim 1)

    """
  expect run(input, arguments: "--show 1") == CommandResult { stdout }
}

test "a semicolon before `wherein` changes no owner" {
  input = """
    1. A tool comprising a rod having a tip, and a nut; wherein the rod is hollow.
    """
  stdout = """
    chain 1
      tool (claim 1)
      rod (claim 1)
      tip of the rod (claim 1)
      nut (claim 1)

    """
  expect run(input, arguments: "--show 1") == CommandResult { stdout }
}

// ---- Which part a limit is about

test "a limit after two prepositions is the described part's" {
  input = """
    1. A tool comprising a frame made of aluminum, a cap, and a rod extending from the frame to the cap and having a length of 10 to 20 mm.
    2. The tool of claim 1, wherein the length of the rod is 5 to 30 mm.
    3. The tool of claim 1, further comprising a pin attached to the frame by a bolt and made of steel.
    4. The tool of claim 1, further comprising a lever attached to the frame with a screw, and made of brass.
    5. The tool of claim 1, wherein the rod extends from the frame to a stop having a length of 50 mm.
    """
  stdout = """
    <stdin>:2:1: claim 2: redundant: it adds nothing to claim 1
    <stdin>:2:58: claim 2: broader: the length of the rod, 5 to 30 mm, reaches outside "10 to 20 mm" in claim 1 [chain 1 > 2]
    5 claims, 2 findings

    """
  expect run(input) == CommandResult { exit_code: 1, stdout }
}

test "a verb after an aside with `which` is the main clause's" {
  input = """
    1. A tool comprising a frame and a rod having a length of 10 to 20 mm.
    2. The tool of claim 1, wherein the rod is coupled to the frame, which is made of steel, and has a length of 5 to 30 mm.
    3. The tool of claim 1, wherein the rod is coupled to the frame, which is made of steel and has a length of 5 to 30 mm.
    """
  stdout = """
    <stdin>:2:110: claim 2: broader: the length of the rod, 5 to 30 mm, reaches outside "10 to 20 mm" in claim 1 [chain 1 > 2]
    3 claims, 1 finding

    """
  expect run(input) == CommandResult { exit_code: 1, stdout }
}

test "wording that only looks like a dropped article or an unclear owner passes" {
  input = """
    1. A tool comprising a contact, a frame and a rod held by friction.
    2. The tool of claim 1, wherein the rod is in contact with the frame.
    3. A tool comprising a chain and a ring and having a length of 5 mm.
    """
  expect run(input) == CommandResult { stdout: "3 claims, 0 findings\n" }
}

test "a limit after `and` goes back past prepositions and asides" {
  input = """
    1. A pump comprising: a frame; a cap; a rod extending from the frame, which is made of iron, to the cap and having a length of 10 to 20 mm; a plate having a hole in the cap and made of steel; a lever having a tip with a slot and made of brass; and a filter mounted on the frame downstream of the cap and having a mass of 5 g.
    """
  stdout = """
    chain 1
      pump (claim 1)
      frame (claim 1)
        material: iron (claim 1)
      cap (claim 1)
      rod (claim 1)
        length: 10 to 20 mm (claim 1)
      plate (claim 1)
        material: steel (claim 1)
      hole of the plate (claim 1)
      lever (claim 1)
      tip of the lever (claim 1)
        material: brass (claim 1)
      slot of the tip of the lever (claim 1)
      filter (claim 1)
        mass: 5 g (claim 1)

    """
  expect run(input, arguments: "--show 1") == CommandResult { stdout }
}

test "a listed part starts a description of its own, and its list may take a measurement" {
  input = """
    1. A tool comprising a rod coupled to a plate with a hole and a length of 5 mm.
    2. The tool of claim 1, further comprising a pin on the plate and made of steel.
    3. The tool of claim 2, wherein the pin has a head, which has a slot, and a width of 2 mm.
    """
  stdout = """
    chain 1 > 2 > 3
      tool (claim 1)
      rod (claim 1)
      plate (claim 1)
        length: 5 mm (claim 1)
      hole of the plate (claim 1)
      pin (claim 2)
        material: steel (claim 2)
        width: 2 mm (claim 3)
      head of the pin (claim 3)
      slot of the head of the pin (claim 3)

    """
  expect run(input, arguments: "--show 3") == CommandResult { stdout }
}

test "a limit is refused if an aside inside `between` leaves its part unclear" {
  input = """
    1. A tool comprising a rod between a seat, which is flat, and a fork and made of steel.
    """
  stderr = """
    <stdin>:1:82: it's unclear which part is made of this: name it, as in "the rod being made of"
    claimcheck: the claims can't be read, so nothing was checked

    """
  expect run(input) == CommandResult { exit_code: 2, stderr }
}

// ---- Limits that can't be shared

test "a range for two parts at once is refused" {
  input = """
    1. A tool comprising a first arm and a second arm, the first arm and the second arm having a length of 10 to 20 mm.
    2. The tool of claim 1, wherein the length of the first arm is 5 to 30 mm.
    """
  stderr = """
    <stdin>:1:52: two parts can't share a verb: give each a clause of its own
    claimcheck: the claims can't be read, so nothing was checked

    """
  expect run(input) == CommandResult { exit_code: 2, stderr }
}

test "a material for two parts at once is refused" {
  input = """
    1. A tool comprising a frame, a rod made of steel, and a pin.
    2. The tool of claim 1, wherein the frame has a slot, and the rod and the pin are made of wood.
    """
  stderr = """
    <stdin>:2:59: two parts can't share a verb: give each a clause of its own
    claimcheck: the claims can't be read, so nothing was checked

    """
  expect run(input) == CommandResult { exit_code: 2, stderr }
}

test "a range for two properties at once is refused" {
  input = """
    1. A tool comprising a plate having a length of 10 to 20 mm.
    2. The tool of claim 1, wherein the plate has a length and a width of 5 to 30 mm.
    """
  stderr = """
    <stdin>:2:47: "length" has no range: give each property a range of its own
    claimcheck: the claims can't be read, so nothing was checked

    """
  expect run(input) == CommandResult { exit_code: 2, stderr }
}

test "sound claims that look like shared limits or positions still pass" {
  input = """
    1. A tool comprising: a frame; a nut; a shaft; a cover having a length and a width; a base having a hole and a height of 5 mm; and two side plates with a slot.
    2. The tool of claim 1, wherein the shaft engages the frame and the nut is made of steel.
    3. The tool of claim 1, wherein a distal end of the shaft is flat.
    4. The tool of claim 3, wherein the distal end of the shaft is coupled to the frame, the nut and the cover, and the slot of the side plates is round.
    """
  expect run(input) == CommandResult { stdout: "4 claims, 0 findings\n" }
}

// ---- Where a name ends

test "a part that's downstream of another keeps its name" {
  input = """
    1. A system comprising a pump, a hub, a first filter, a second filter disposed downstream of the pump, a valve upstream of the pump, and a balloon located distal of the hub.
    2. The system of claim 1, wherein the filter is made of steel.
    3. The system of claim 1, wherein the valve is made of brass, and the balloon is made of nylon.
    4. The system of claim 1, wherein the valve of the pump is hollow.
    """
  stdout = """
    <stdin>:2:35: claim 2: ambiguous: "the filter" could be the first filter of claim 1 or the second filter of claim 1 [chain 1 > 2]
    <stdin>:4:35: claim 4: missing: "the valve of the pump" has no introduction [chain 1 > 4]
    4 claims, 2 findings

    """
  expect run(input) == CommandResult { exit_code: 1, stdout }
}

test "a verb before `with` isn't in its subject's name" {
  input = """
    1. A tool comprising a first rod and a nut.
    2. The tool of claim 1, wherein the first rod cooperates with the nut.
    3. The tool of claim 1, wherein the nut aligns with the rod.
    4. The tool of claim 1, wherein a second rod mates with the nut.
    5. The tool of claim 4, wherein the rod is hollow.
    """
  stdout = """
    <stdin>:5:33: claim 5: ambiguous: "the rod" could be the first rod of claim 1 or the second rod of claim 4 [chain 1 > 4 > 5]
    5 claims, 1 finding

    """
  expect run(input) == CommandResult { exit_code: 1, stdout }
}

test "an unknown verb before `with` is refused" {
  input = """
    1. A tool comprising a rod and a nut.
    2. The tool of claim 1, wherein the rod interlocks with the nut.
    """
  stderr = """
    <stdin>:2:33: a word in "rod interlocks" could be a verb: write it as in "is meshing", or join the nouns with hyphens
    claimcheck: the claims can't be read, so nothing was checked

    """
  expect run(input) == CommandResult { exit_code: 2, stderr }
}

// ---- Labels and canceled claims

test "labeled claims are checked, at the columns of the file as it's written" {
  input = """
    1. (Previously Presented) A tool comprising a rod (12) having a length of 10 to 20 mm.
    2. (Withdrawn) The tool of claim 1, wherein the length of the rod is 5 to 15 mm.
    3. (NOT ENTERED) The tool of claim 1, wherein the nut is hollow.
    """
  stdout = """
    <stdin>:2:70: claim 2: broader: the length of the rod, 5 to 15 mm, reaches outside "10 to 20 mm" in claim 1 [chain 1 > 2]
    <stdin>:3:47: claim 3: missing: "the nut" has no introduction [chain 1 > 3]
    3 claims, 2 findings

    """
  expect run(input) == CommandResult { exit_code: 1, stdout }
}

test "an unknown label is refused" {
  input = """
    1. (Original) A tool comprising a rod.
    2. (Draft) The tool of claim 1, wherein the rod is hollow.
    """
  stderr = """
    <stdin>:2:4: expected "a" or "the", but found "("
    claimcheck: the claims can't be read, so nothing was checked

    """
  expect run(input) == CommandResult { exit_code: 2, stderr }
}

test "a canceled claim is neither inherited nor counted" {
  input = """
    1. A tool comprising a rod.
    2. (Canceled).
    3. The tool of claim 1, further comprising a nut.
    4. The tool of any preceding claim, wherein the nut is hollow.
    """
  stdout = """
    <stdin>:4:45: claim 4: missing: "the nut" has no introduction; claim 3 has one, but isn't inherited [chain 1 > 4]
    3 claims, 1 finding

    """
  expect run(input) == CommandResult { exit_code: 1, stdout }
  expect run("1. (Canceled)") == CommandResult { stdout: "0 claims, 0 findings\n" }
}

test "an amended set with canceled claims passes" {
  input = """
    1. (Currently amended) A tool comprising a rod having a length of 10 to 20 mm.
    2. (Canceled)
    3. (Original) The tool of claim 1, wherein the length of the rod is 12 to 18 mm.
    4-6. (Cancelled)
    7. (New) The tool of claim 3, wherein the rod is hollow.
    """
  expect run(input) == CommandResult { stdout: "3 claims, 0 findings\n" }
}

test "canceled claims may come first and last" {
  input = """
    Acetal is a kind of plastic.
    1–20. (canceled)
    21. (New) A tool comprising a rod made of acetal.
    22. (New) The tool of any preceding claim, wherein the rod is made of acetal.
    23. (Canceled)
    """
  stdout = """
    <stdin>:4:1: claim 22: redundant: it adds nothing to claim 21
    2 claims, 1 finding

    """
  expect run(input) == CommandResult { exit_code: 1, stdout }
}

test "a number that a run has canceled can't be used again" {
  input = """
    1. A tool comprising a rod.
    2-4. (Canceled)
    4. The tool of claim 1, wherein the rod is hollow.
    """
  stderr = """
    <stdin>:3:1: claim 4 can't come after claim 4
    claimcheck: the claims can't be read, so nothing was checked

    """
  expect run(input) == CommandResult { exit_code: 2, stderr }
}

test "--show treats a canceled claim as one that isn't there" {
  input = """
    1. A tool comprising a rod.
    2. (Canceled)
    3. The tool of claim 1, wherein the rod is hollow.
    """
  expect run(input, arguments: "--show 2")
    == CommandResult { exit_code: 2, stderr: "claimcheck: there is no claim 2\n" }
}

test "--show has no chain through a run of canceled claims" {
  input = """
    1. (Original) A tool comprising a rod.
    2.-3. (Canceled)
    4. (Original) The tool of claim 1, further comprising a nut.
    5. (New) The tool of any one of claims 1 to 4, further comprising a cap.
    """
  stdout = """
    chain 1 > 5
      tool (claim 1)
      rod (claim 1)
      cap (claim 5)
    chain 1 > 4 > 5
      tool (claim 1)
      rod (claim 1)
      nut (claim 4)
      cap (claim 5)

    """
  expect run(input, arguments: "--show 5") == CommandResult { stdout }
}
