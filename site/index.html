<!doctype html>
<html lang="en">
<head>
  <meta charset="utf-8">
  <meta name="viewport" content="width=device-width, initial-scale=1">
  <title>Telescopes Under One Roof</title>
  <meta name="description" content="Plan the piers of a roll-off roof observatory, and see how much sky each telescope loses.">
  %SCRIPTS%
  %STYLES%
</head>
<body></body>
</html>
