5‹™™ë¡3uZpel½pÔ©=†ˆÙ¶þÜŽM©fI-Ì