{
  "modems": [
    {"name": "Legacy 4x4", "window_khz": 60000, "max_channels": 4},
    {"name": "Standard 8x4", "window_khz": 96000, "max_channels": 8},
    {"name": "Wideband 24x8", "window_khz": 192000, "max_channels": 24}
  ],
  "nodes": [
    {
      "name": "N101 Maple Street",
      "channels": [
        {"label": "DS01", "center_khz": 555000, "width_khz": 6000},
        {"label": "DS02", "center_khz": 561000, "width_khz": 6000},
        {"label": "DS03", "center_khz": 567000, "width_khz": 6000},
        {"label": "DS04", "center_khz": 573000, "width_khz": 6000},
        {"label": "DS05", "center_khz": 579000, "width_khz": 6000},
        {"label": "DS06", "center_khz": 585000, "width_khz": 6000},
        {"label": "DS07", "center_khz": 591000, "width_khz": 6000},
        {"label": "DS08", "center_khz": 597000, "width_khz": 6000},
        {"label": "DS09", "center_khz": 603000, "width_khz": 6000},
        {"label": "DS10", "center_khz": 609000, "width_khz": 6000},
        {"label": "DS11", "center_khz": 615000, "width_khz": 6000},
        {"label": "DS12", "center_khz": 621000, "width_khz": 6000},
        {"label": "DS13", "center_khz": 627000, "width_khz": 6000},
        {"label": "DS14", "center_khz": 633000, "width_khz": 6000},
        {"label": "DS15", "center_khz": 639000, "width_khz": 6000},
        {"label": "DS16", "center_khz": 645000, "width_khz": 6000},
        {"label": "DS17", "center_khz": 675000, "width_khz": 6000},
        {"label": "DS18", "center_khz": 681000, "width_khz": 6000},
        {"label": "DS19", "center_khz": 687000, "width_khz": 6000},
        {"label": "DS20", "center_khz": 693000, "width_khz": 6000},
        {"label": "DS21", "center_khz": 699000, "width_khz": 6000},
        {"label": "DS22", "center_khz": 705000, "width_khz": 6000},
        {"label": "DS23", "center_khz": 711000, "width_khz": 6000},
        {"label": "DS24", "center_khz": 717000, "width_khz": 6000},
        {"label": "OFDM-A", "center_khz": 834000, "width_khz": 96000}
      ]
    },
    {
      "name": "N102 Harbor View",
      "channels": [
        {"label": "DS01", "center_khz": 483000, "width_khz": 6000},
        {"label": "DS02", "center_khz": 489000, "width_khz": 6000},
        {"label": "DS03", "center_khz": 495000, "width_khz": 6000},
        {"label": "DS04", "center_khz": 501000, "width_khz": 6000},
        {"label": "DS05", "center_khz": 507000, "width_khz": 6000},
        {"label": "DS06", "center_khz": 513000, "width_khz": 6000},
        {"label": "DS07", "center_khz": 519000, "width_khz": 6000},
        {"label": "DS08", "center_khz": 525000, "width_khz": 6000},
        {"label": "DS09", "center_khz": 531000, "width_khz": 6000},
        {"label": "DS10", "center_khz": 537000, "width_khz": 6000},
        {"label": "DS11", "center_khz": 543000, "width_khz": 6000},
        {"label": "DS12", "center_khz": 549000, "width_khz": 6000}
      ]
    },
    {
      "name": "N214 Mill Road",
      "channels": [
        {"label": "DS01", "center_khz": 429000, "width_khz": 6000},
        {"label": "DS02", "center_khz": 435000, "width_khz": 6000},
        {"label": "DS03", "center_khz": 441000, "width_khz": 6000},
        {"label": "DS04", "center_khz": 447000, "width_khz": 6000},
        {"label": "DS05", "center_khz": 603000, "width_khz": 6000},
        {"label": "DS06", "center_khz": 609000, "width_khz": 6000},
        {"label": "DS07", "center_khz": 615000, "width_khz": 6000},
        {"label": "DS08", "center_khz": 621000, "width_khz": 6000},
        {"label": "OFDM-A", "center_khz": 738000, "width_khz": 192000}
      ]
    },
    {
      "name": "N305 Old Town",
      "channels": [
        {"label": "DS01", "center_khz": 602000, "width_khz": 8000},
        {"label": "DS02", "center_khz": 610000, "width_khz": 8000},
        {"label": "DS03", "center_khz": 618000, "width_khz": 8000},
        {"label": "DS04", "center_khz": 626000, "width_khz": 8000},
        {"label": "DS05", "center_khz": 634000, "width_khz": 8000},
        {"label": "DS06", "center_khz": 642000, "width_khz": 8000},
        {"label": "DS07", "center_khz": 650000, "width_khz": 8000},
        {"label": "DS08", "center_khz": 658000, "width_khz": 8000}
      ]
    }
  ]
}
