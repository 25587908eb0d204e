// What streets and towns are named after.

// No word is in two of the lists for streets, so that no two streets are easily confused.
pub const grand = words("""
  Abbey Admiral Albion Alderman Assembly Bishop Castle Cathedral Chancery Charter College Concord
  Coronation Crown Customs Duchess Ember Exchange Founders Guildhall Harvest Herald Jubilee Kings
  Lantern Liberty Margrave Market Meridian Minster Monument Observatory Palace Parliament Queens
  Regent Senate Solstice Sovereign Theatre Treasury Union Victory Wardens
  """)

pub const watery = words("""
  Anchor Ballast Barge Beacon Bosun Capstan Cockle Compass Coracle Cormorant Curlew Dolphin Eel Ferry
  Gannet Halyard Heron Herring Kingfisher Limpet Mackerel Mariners Mermaid Otter Oyster Pilot Puffin
  Salmon Salt Schooner Sextant Smugglers Tern Tide Whalers Winkle
  """)

pub const homely = words("""
  Acorn Alder Almond Amber Anvil Apple Apron Ash Aspen Badger Bakers Barley Barrel Bee Beech Bell
  Birch Bobbin Bramble Brewers Briar Brick Broom Butter Button Candle Carters Cedar Chalk Chapel
  Cherry Chestnut Cider Cinder Clay Clock Clove Clover Cobblers Comet Coopers Copper Corn Cricket
  Crow Cutlers Daisy Damson Dove Drapers Drum Dyers Elder Elm Falcon Farthing Feather Fennel Fern
  Fiddle Fig Finch Flax Flint Flute Forge Fox Friars Fullers Garnet Ginger Glass Glovers Goose Gorse
  Hare Harp Hatters Hawk Hay Hazel Heather Hemp Holly Honey Hop Ink Iris Iron Ivy Jasper Juniper
  Kettle Kiln Lace Lamb Larch Lark Laurel Lemon Lilac Lime Linen Linnet Loom Madder Magpie Mallow Malt
  Maple Masons Meadow Medlar Mill Mint Moon Moss Moth Mulberry Myrtle Needle Nettle Nutmeg Oak Oat
  Olive Opal Orchard Owl Paper Parsley Peach Pear Penny Pepper Pewter Pine Pipers Plough Plum Poplar
  Poppy Potters Pudding Pump Quill Quince Raven Reed Ribbon Robin Rook Rope Rose Rowan Rye Saddlers
  Saffron Sage Sickle Silk Silver Slate Sloe Sorrel Sparrow Spindle Star Straw Sugar Swan Swift
  Tallow Tanners Tansy Teasel Thimble Thistle Thorn Thrush Thyme Tin Tulip Velvet Vine Violet Walnut
  Weavers Well Wheat Wick Willow Wool Wren Yarrow Yew
  """)

pub const town_starts = words("""
  Ash Bram Cald Dun Elder Fal Glim Hart Kel Lark Mar Nether Oster Pen Quen Ravens Sal Thorn Ul Wen
  """)

pub const town_ends =
  words("borough bury by combe field gate ham holm minster stead ton wick worth")

fn words(text: Str) -> List<Text> {
  var found = List<Text>()
  for word in text.words() { found.push(word) }
  found
}

expect Set.of(grand + watery + homely).size == grand.size + watery.size + homely.size
