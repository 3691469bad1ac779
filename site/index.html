<!doctype html>
<html lang="en">
<head>
  <meta charset="utf-8">
  <meta name="viewport" content="width=device-width, initial-scale=1">
  <title>Deed Against Survey</title>
  <meta name="description" content="Compares a lot's old deed with a newer survey, and separates a different north and copying errors from land that really differs.">
  %SCRIPTS%
  %STYLES%
</head>
<body></body>
</html>
