<!doctype html>
<html lang="en">
<head>
  <meta charset="utf-8">
  <meta name="viewport" content="width=device-width, initial-scale=1">
  <meta name="description" content="Court a stranger through short poems whose images gather private meanings.">
  <title>Poems Left at the Waterfall</title>
  %SCRIPTS%
  %STYLES%
</head>
<body></body>
</html>
