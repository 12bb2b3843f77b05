{
  "time_zone": "Europe/London",
  "always_open": ["wikipedia.org", "khanacademy.org", "classroom.google.com"],
  "background": ["pool.ntp.org", "push.apple.com", "metrics.roblox.com"],
  "categories": [
    {"name": "games", "sites": ["roblox.com", "minecraft.net", "play.google.com"]},
    {"name": "video", "sites": ["youtube.com", "googlevideo.com"]},
    {"name": "downloads", "sites": ["steamcontent.com"], "night_only": "01:00-06:00"}
  ],
  "children": [
    {
      "name": "Maya",
      "devices": ["3c:22:fb:01:02:03", "3c:22:fb:04:05:06"],
      "bedtime": "20:30-07:00",
      "daily_minutes": 120,
      "category_minutes": {"games": 45, "video": 60},
      "weekend": {"daily_minutes": 180, "category_minutes": {"games": 90}}
    }
  ],
  "unrestricted_devices": ["a4:83:e7:0a:0b:0c"]
}
