<!doctype html>
<html lang="en">
<head>
  <meta charset="utf-8">
  <meta name="viewport" content="width=device-width, initial-scale=1">
  <meta name="description" content="Ferry cuttings up and down a mountain, and breed a family of plants that's lovely at every stop.">
  <title>Gardens Along the Tramline</title>
  %SCRIPTS%
  %STYLES%
</head>
<body></body>
</html>
