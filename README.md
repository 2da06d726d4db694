# Bonding Group Editor

A full-screen editor for the bonding groups of each fiber node. You pick a node, and add channels to
a group by typing part of a label or a frequency. It shows each group's span against its modem's
capture window, and refuses a channel that wouldn't fit.

## Running it

    stet build
    tmp/main examples/plant.json plan.json

The first file describes the plant, and is only read. The second holds the groups, and the first
save creates it. The screen is laid out for 80 by 24 or more.

To try it, type `maple` and Enter to open a node. Press `n`, and type `std` and Enter for a group of
Standard 8x4 modems. Press Enter, type `561`, and press Enter three times to add three neighboring
channels. Then `ofdm` and Enter is refused as too far away. Ctrl-S saves, and Ctrl-Q quits.

| Where | Keys |
|-|-|
| Any ranked list | Type to search, Up and Down to choose, Enter to pick |
| A node's groups | `n` new, `r` rename, `m` change the modem model, `d` delete, Enter to add channels |
| A group's channels, after Tab | `d` or Delete removes one |
| Everywhere | Escape goes back or cancels, Ctrl-Q quits |
| Outside a dialog | Ctrl-S saves, Ctrl-O loads the plan file again |

## The files

Frequencies are whole kilohertz. A plant file looks like this:

    {
      "modems": [{"name": "Standard 8x4", "window_khz": 96000, "max_channels": 8}],
      "nodes": [
        {"name": "N101", "channels": [{"label": "DS01", "center_khz": 555000, "width_khz": 6000}]}
      ]
    }

A plan file refers to the plant by names and labels:

    {"nodes": {"N101": [{"name": "BG1", "modem": "Standard 8x4", "channels": ["DS01"]}]}}

## What's proved

- No group, whether it was edited or loaded, holds a channel twice, more channels than its modem
  allows, or a channel that its node doesn't carry.
- Adding a channel or changing a modem model is refused exactly when the group would break one of
  those rules or be wider than the window. A refusal changes nothing.
- Nothing is written except by a save, and a save only writes a plan in which every group fits its
  window. Turning that plan into names and JSON is only tested.
- No edit changes the groups of more than one node. That the keys edit the node that's open is only
  tested.
- When a save is merged with one that somebody else has made, it keeps what either side changed, or
  else it stops. Working out which nodes each side changed, from the files, is only tested.

The proofs take the plant as it was read. Reading it is only tested, and so are the ranking, the
highlighting, the screen, getting back what was saved, and surviving a crash or a failing disk during
a save. The built program is tested on 2,000 nodes of 158 channels each.
