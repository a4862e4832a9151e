# Departments Serving Each Other

A cost-sharing table for the terminal. The canteen feeds the repair crew, the repair crew fixes the computers, and the computer staff support the canteen. Enter what each department spent and how much it used of the others. The program solves the circular charges exactly, passes everything on to the workshops that sell goods, and gives each workshop a statement that traces its share back to the original spending.

## Running it

    stet build
    cp examples/cooperative.json tmp/costs.json
    tmp/main tmp/costs.json

Name a file that doesn't exist to start an empty table. Each change is saved as you make it.

Each row is a department or a workshop. After its own cost, there's a column for its use of each department.

| Where | Key | What it does |
|-|-|-|
| Table | arrows, Home, End, Page Up, Page Down | move the cursor |
| | a digit, or Enter | edit the cell. Type `1250.75` or `1250,75` |
| | `d`, `w` | add a department, or a workshop |
| | `<`, `>`, `x` | move the row up or down, or remove it |
| | `s` | show the shares, or else the dead ends that prevent them |
| Shares | Up, Down, Enter | open a workshop's statement |
| | Tab | go to the rates, to scroll them |
| Statement | Enter | follow a route that has `…` one stop further |
| Both | `p` | write all the statements to statements.txt, or to the file given by `--statements FILE` |
| | Escape | go back |
| All three | `q` | quit |

In the example, `s`, Down and Enter open the foundry's statement, which has these lines:

    Repairs, which spent 91 350.50                                   53 999.99
      Repairs → Foundry                                  51 787.78
      Repairs → Computers → Foundry                       1 949.10
      Repairs → Computers → Canteen → Foundry               221.49
      Repairs → Computers → Canteen → Repairs → … → Foundry  34.92

A circle makes the routes endless, so `…` stands for every way onward from there.

Shares for 30 departments that all use each other appear at once. For 100 they take about a second, and for 200 about 15 seconds, during which the screen waits.

## What's proved
These hold for every answer that the calculation gives. That it always gives one is only tested.

- The workshops' shares add up to the original costs, to the cent. So do the parts of each single cost.
- Listing the same departments in another order changes no share, and no part of one.
- Shares are refused exactly when some group of departments serves only itself. Picking out the names to show is only tested.
- In a statement, the routes add up to the part of the cost that they trace, and those parts add up to the workshop's share.
- Each part of a cost is less than a cent from the fraction of it that the solver found.

## What's checked on every calculation
- The solver's answer fits its equations exactly.
- Every odd cent has found a place that keeps each workshop's total less than a cent from exact.

## What's only tested
- That the equations are the right ones. On generated tables, the shares are compared with a plain model that hands the costs on over and over.
- That routes follow real use and carry the right amounts, and that the rates and charges are right.
- Reading and showing numbers, the screens, and the printed page.
- Saving, with simulated crashes, power cuts, failing disks and colleagues who save at the same time.
