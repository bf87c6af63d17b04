<!doctype html>
<html lang="en">
<head>
  <meta charset="utf-8">
  <meta name="viewport" content="width=device-width, initial-scale=1">
  <title>Tournament Wall Sheet Builder</title>
  <meta name="description" content="Paste in the entrants, arrange pools, brackets and a podium, and print the sheets for the wall.">
  %SCRIPTS%
  %STYLES%
</head>
<body></body>
</html>
