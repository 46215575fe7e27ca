{
  "quantities": [
    {
      "name": "wind",
      "unit": "km/h",
      "tolerance": 15,
      "sources": [
        {"name": "mast", "file": "mast.json", "value": "wind.speed", "counter": "seq", "clock": "time", "calm": "8s", "noise": 0.2},
        {"name": "roof", "file": "roof.json", "value": "speed", "counter": "seq", "calm": "8s"}
      ]
    },
    {
      "name": "humidity",
      "unit": "%",
      "sources": [
        {"name": "mast", "file": "mast.json", "value": "humidity", "counter": "seq", "clock": "time", "calm": "2h", "min": 0, "max": 100}
      ]
    },
    {
      "name": "smoke",
      "sources": [
        {"name": "north", "file": "camera.json", "value": "smoke", "details": ["frame"], "clock": "time", "calm": "3s", "never_repeats": true}
      ]
    }
  ]
}
