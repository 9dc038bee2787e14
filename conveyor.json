{
  "settings": {
    "belt_speed": {"unit": "mm/s", "min": 100, "max": 2000, "step": 10, "initial": 500},
    "infeed_speed": {"unit": "mm/s", "min": 100, "max": 2000, "step": 10, "initial": 450},
    "ramp_up": {"unit": "ms", "min": 200, "max": 5000, "step": 50, "initial": 1000},
    "ramp_down": {"unit": "ms", "min": 200, "max": 5000, "step": 50, "initial": 1000},
    "stop_distance": {"unit": "mm", "min": 50, "max": 3000, "step": 5, "initial": 400},
    "clearance": {"unit": "mm", "min": 100, "max": 1000, "step": 5, "initial": 200}
  },
  "constraints": [
    {
      "name": "infeed_keeps_pace",
      "rule": {"ratio": {"of": "infeed_speed", "to": "belt_speed", "min": 0.8, "max": 1}}
    },
    {
      "name": "acceleration",
      "rule": {"ratio": {"of": "belt_speed", "to": "ramp_up", "max": 0.75}}
    },
    {
      "name": "deceleration",
      "rule": {"ratio": {"of": "belt_speed", "to": "ramp_down", "max": 1}}
    },
    {
      "name": "room_to_stop",
      "rule": {"ratio": {"of": "stop_distance", "to": "belt_speed", "min": 0.6}}
    },
    {
      "name": "cycle_time",
      "rule": {"sum": {"terms": [{"of": "ramp_up"}, {"of": "ramp_down"}], "max": 6000}}
    },
    {
      "name": "zone_length",
      "rule": {"sum": {"terms": [{"of": "stop_distance"}, {"of": "clearance"}], "max": 1500}}
    },
    {
      "name": "running_clearance",
      "while_running": true,
      "rule": {"sum": {"terms": [{"of": "clearance"}], "min": 150}}
    },
    {
      "name": "gentle_speed_change",
      "while_running": true,
      "rule": {"change": {"of": "belt_speed", "max": 100}}
    },
    {
      "name": "braking_is_locked",
      "while_running": true,
      "rule": {"change": {"of": "ramp_down", "max": 0}}
    }
  ]
}
