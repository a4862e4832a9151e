// CSV files that go with the example table.

// The bytes that the program writes for these lines.
pub fn as_written(lines: Str) -> List<u8> { copy "\u{feff}{lines.replace("\n", "\r\n")}\r\n".bytes }

pub const example_table = """
  Name;Serves in;Own cost;Canteen;Repairs;Computers;Building
  Canteen;meals;48200,00;;;60,00;180,00
  Repairs;hours;91350,50;880,00;;;120,00
  Computers;hours;63900,00;440,00;310,50;;
  Building;m²;37500,00;;;;
  Foundry;(workshop);212000,00;3300,00;1650,00;240,00;1400,00
  Bicycles;(workshop);158400,25;2640,00;520,00;710,00;900,00
  Stoves;(workshop);97800,00;;430,00;190,00;650,00
  """

pub const example_shares = """
  Workshop;Own cost;Building;Canteen;Computers;Repairs;Final share
  Bicycles;158400,25;11616,45;20744,53;39182,58;22296,81;252240,62
  Foundry;212000,00;18093,78;26025,83;14505,15;53999,99;324624,75
  Stoves;97800,00;7789,77;1429,64;10212,27;15053,70;132285,38
  Total;468200,25;37500,00;48200,00;63900,00;91350,50;709150,75
  """

pub const canteen_file = """
  name,CANTEEN
  stoves,"1 250,5"
  Foundry, 3100
  ,
  Bicycles,
  """

pub const nurse_file = """
  Name;Serves in;Own cost;Nurse
  Nurse;visits;12000;
  "Moulds; Dies";(workshop);30000;30
  Foundry;;215000;90
  """
