<!doctype html>
<html lang="en">
<head>
  <meta charset="utf-8">
  <meta name="viewport" content="width=device-width, initial-scale=1">
  <meta name="description" content="Is a fall in clinic visits real, or did facilities just not report? A dashboard for invented scenarios, or for your own figures.">
  <title>Trends With Missing Reports</title>
  %SCRIPTS%
  %STYLES%
</head>
<body></body>
</html>
