// Words that say where an owner is from. A name such as "New York" is listed a word at a time.

pub const nationalities = """
  african albanian algerian alsatian american anglo arab argentine argentinian armenian asian
  asiatic australasian australian austrian austro balkan baltic basque bavarian belgian bohemian
  bolivian brazilian breton british bulgarian burgundian californian canadian caribbean catalan
  chilean chinese colombian continental cornish croatian cuban cypriot czech czechoslovak
  czechoslovakian danish dutch ecuadorian egyptian emirati english estonian ethiopian european
  filipino finnish flemish florentine franco franconian french frisian genoese georgian german greek
  hanseatic hessian hungarian iberian icelandic indian indonesian iranian iraqi irish israeli
  italian japanese jewish kenyan korean kuwaiti latin latvian lebanese lithuanian lombard
  luxembourgish malaysian maltese mediterranean mexican midwestern milanese monegasque moravian
  moroccan neapolitan netherlandish nigerian nordic norwegian ottoman pakistani palestinian parisian
  persian peruvian piedmontese polish pomeranian portuguese provençal prussian qatari rhenish roman
  romanian russian saudi saxon scandinavian scots scottish serbian sicilian silesian singaporean
  slovak slovakian slovene slovenian soviet spanish swabian swedish swiss syrian taiwanese texan
  thai tunisian turkish tuscan tyrolean ukrainian uruguayan venetian venezuelan viennese vietnamese
  welsh westphalian yugoslav yugoslavian
  """

pub const places = """
  abroad africa aires alabama alaska alsace america americas amsterdam angeles antwerp argentina
  arizona arkansas asia atlanta atlantic australia austria baden balkans baltimore barcelona basel
  bavaria beach belgium benelux berlin bern bohemia boston brazil breslau britain brittany brussels
  budapest buenos bulgaria burgundy california canada carolina catalonia chicago chile china
  cleveland coast cologne colombia colorado connecticut continent copenhagen croatia cuba
  czechoslovakia dakota dallas delaware denmark detroit dresden dublin düsseldorf edinburgh egypt
  england estonia europe finland flanders florence florida france francisco frankfurt gallen geneva
  georgia germany greece hague hamburg hampshire hawaii hesse hills holland hong houston hungary
  iceland idaho illinois india indiana iowa iran ireland island israel italy japan jersey kansas
  kentucky kingdom kong korea latvia lausanne lebanon leipzig liechtenstein lisbon lithuania
  lombardy london los louisiana lucerne lugano luxembourg lyon madrid maine manhattan maryland
  massachusetts mexico miami michigan midwest milan minnesota mississippi missouri monaco montana
  montreal moravia moscow munich naples nebraska netherlands nevada new normandy norway ny nyc ohio
  oklahoma ontario oregon oslo pacific palestine palm paris pennsylvania peru petersburg
  philadelphia piedmont pittsburgh poland portugal prague provence prussia quebec rhineland rhode
  riviera romania rome rotterdam russia salzburg san santa saxony scandinavia scotland seattle
  serbia shanghai sicily silesia singapore spain st states stockholm stuttgart sweden switzerland
  sydney taiwan tennessee texas ticino tokyo toronto turin turkey tuscany tyrol uk ukraine united
  uruguay us usa ussr utah valley veneto venezuela venice vermont vienna wales warsaw washington
  westphalia wisconsin wyoming württemberg york yorkshire yugoslavia zealand zurich zürich
  """

pub const state_codes = """
  ak al ar az ca co ct dc de fl ga hi ia id il in ks ky la ma md me mi mn mo ms mt nc nd ne nh nj nm
  nv ny oh ok or pa ri sc sd tn tx ut va vt wa wi wv wy
  """
