{
  "departments": [
    { "name": "Canteen", "kind": { "service": "meals" }, "cost": 48200.00,
      "usage": { "Computers": 60, "Building": 180 } },
    { "name": "Repairs", "kind": { "service": "hours" }, "cost": 91350.50,
      "usage": { "Canteen": 880, "Building": 120 } },
    { "name": "Computers", "kind": { "service": "hours" }, "cost": 63900.00,
      "usage": { "Canteen": 440, "Repairs": 310.5 } },
    { "name": "Building", "kind": { "service": "m²" }, "cost": 37500.00 },
    { "name": "Foundry", "kind": "workshop", "cost": 212000.00,
      "usage": { "Canteen": 3300, "Repairs": 1650, "Computers": 240, "Building": 1400 } },
    { "name": "Bicycles", "kind": "workshop", "cost": 158400.25,
      "usage": { "Canteen": 2640, "Repairs": 520, "Computers": 710, "Building": 900 } },
    { "name": "Stoves", "kind": "workshop", "cost": 97800.00,
      "usage": { "Repairs": 430, "Computers": 190, "Building": 650 } }
  ]
}
