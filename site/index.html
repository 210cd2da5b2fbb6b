<!doctype html>
<html lang="en">
<head>
  <meta charset="utf-8">
  <meta name="viewport" content="width=device-width, initial-scale=1">
  <title>One Tube of Neon</title>
  <meta name="description" content="A puzzle: slide a word's letters until they touch, and light a jazz club's sign with very few neon tubes.">
  <meta name="theme-color" content="#0a0814">
  <link rel="icon" href="./icon.svg" type="image/svg+xml">
  %SCRIPTS%
  %STYLES%
</head>
<body></body>
</html>
