<!doctype html>
<html lang="en">
<head>
  <meta charset="utf-8">
  <meta name="viewport" content="width=device-width, initial-scale=1">
  <title>Days Here and Away</title>
  <meta name="description" content="Count your days in and out of each country, against the limits that you enter.">
  %SCRIPTS%
  %STYLES%
</head>
<body></body>
</html>
