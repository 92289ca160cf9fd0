<!doctype html>
<html lang="en">
<head>
  <meta charset="utf-8">
  <meta name="viewport" content="width=device-width, initial-scale=1">
  <title>A Face From Far Away</title>
  <meta name="description" content="Scribble one line that never crosses itself, until it blurs into a portrait from across the room.">
  %SCRIPTS%
  %STYLES%
</head>
<body></body>
</html>
