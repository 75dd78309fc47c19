<!doctype html>
<html lang="en">
<head>
  <meta charset="utf-8">
  <meta name="viewport" content="width=device-width, initial-scale=1">
  <title>Why the Geyser Is Late</title>
  <meta name="description" content="Pour water into a model geyser, work out its hidden chambers, and post its next three eruptions.">
  %SCRIPTS%
  %STYLES%
</head>
<body></body>
</html>
