<!doctype html>
<html lang="en">
<head>
  <meta charset="utf-8">
  <meta name="viewport" content="width=device-width, initial-scale=1">
  <meta name="description" content="Match tanker dockets with laboratory samples, and get each farm's monthly liters, fat and protein.">
  <title>Milk Dockets Meet Samples</title>
  %SCRIPTS%
  %STYLES%
</head>
<body></body>
</html>
