–½“ï"aèd—¼7Wl£)9¬ª¦X‚ÔøPðöØ
