<!doctype html>
<html lang="en">
<head>
  <meta charset="utf-8">
  <meta name="viewport" content="width=device-width, initial-scale=1">
  <title>Substitutes for the Storeroom</title>
  <meta name="description" content="Shortlists stand-ins for a hospital supply that has run out, and shows what else would have to change.">
  %SCRIPTS%
  %STYLES%
</head>
<body></body>
</html>
