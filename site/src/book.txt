a aback abate abated abates abating abet abets abetted abetting abide able abler ablest about above
accept access account ace aces ache ached aches aching acid acorn acorns acre acres across act acted
acting action active actor actors acts actual actually acute add added adding address adds adept
adieu adjust admit admits admitted ado adore adored adores adoring adult adults advance afar afoot
afraid aft after again against age aged agent agents ages agile aging aglow ago agree agreed
agreeing agrees ah aha ahead aid aide aided aides aiding aids ail ailed ailing ails aim aimed aiming
aims air aired airing airs aisle aisles akin alarm alarmed alarming alarms alas album albums ale
alert alerted alerting alerts alien aliens alike alive all alley alleys allow allowed allowing
allows almost alms aloft aloha alone along aloof aloud already also altar altars alter altered
altering alters although alto altos always am amateur amaze amazed amazes amazing amber amble ambled
ambles ambling amen amend amended amending amends amid amiss amok among amount amounts ample amuse
amused amuses amusing an and anew angel angels anger angered angering angers angle angles angry
animal anime ankle ankles annex annexes annoy annoyed annoying annoys another answer answered
answers ant ante anthem anthems anti antler antlers ants anvil anvils any anybody anyone anything
anywhere apart ape apes appear appeared appears applause apple apples apply apron aprons apt arc
arch arches arcs are area areas arena arenas argue argued argues arguing argument aria arias arise
arises arising arm armed armies arming arms army aroma aromas arose around arrange arrest arrested
arrests arrive arrived arrives arriving arrow arrows art article artist artists arts as ash ashen
ashes aside ask asked askew asking asks asleep aspire aspired aspires aspiring assert asserted
asserts asset assets assist assisted assists assume assumed assumes assuming aster asters astir at
ate atlas atlases atom atoms atone atop atrium atriums attach attached attaches attack attacked
attacks attain attained attains attempt attempts attend attended attends attest attested attests
attic attics attire attune audience august auk auks aunt aunts author authors auto autos autumn
autumns avenue avenues average avert averted averting averts avid avoid avoided avoiding avoids avow
await awaited awaiting awaits awake awakes awaking aware away awe awed awes awful awing awl awls
awoke axe axed axes axing axis axle axles aye

babe babes babies baby back backed backing backs bacon bad bade badge badger badgers badges badly
baffle baffled baffles baffling bag bagel bagels bagged bagging bags bail bailed bailing bails bait
baited baiting baits bake baked baker bakers bakes baking bald balder baldest bale bales balk balked
balking balks ball ballad ballads ballet ballets balloon balls ban banana bananas band bandit
bandits bands bane banes bang banged banging bangs banjo banjos bank banked banker bankers banking
banks banned banner banners banning bans bar barb barbs bard bards bare bared bares barf barge
barges baring bark barked barking barks barn barns baron barons barred barrel barrels barring bars
base based bases bash bashed bashes bashing basic basil basin basing basins bask basked basket
baskets basking basks bass basses baste basted bastes basting bat bath bathe bathed bather bathers
bathes bathing baths baton batons bats batted batting battle battled battles battling bawl bawled
bawling bawls bay bays be beach beaches beacon beacons bead beads beak beaks beam beamed beaming
beams bean beans bear beard beards bearing bears beast beasts beat beater beaters beating beats beau
beaus beauty beaver beavers became because become becomes becoming bed beds bee beef been beer beers
bees beet beetle beetles beets befit befits befitted before beg began begged begging begin begins
begs begun behave behaved behaves behaving behind beige being beings bell bellies bells belly belong
belonged belongs below belt belts bench benches bend bending bends beneath bent beret berets berries
berry beside besides best bet bets better betting between beyond bias bib bibs bid bidding bide
bided bides biding bids bier big bigger biggest bike bikes bin bind binding binds binge bins bird
birds birth births bison bit bite bites biting bits bitten bitter black blacker blackest blade
blades blame blamed blames blaming bland blander blandest blank blare blared blares blaring blast
blasted blasting blasts blaze blazed blazer blazers blazes blazing bleak bleaker bleakest bleat
bleated bleating bleats bled bleed bleeding bleeds blend blended blending blends bless blessed
blesses blessing blew blind blink blinked blinking blinks bliss bloat bloated bloating bloats blob
bloc block blocked blocking blocks blond blood bloom bloomed blooming blooms blot blouse blouses
blow blowing blown blows blue bluer bluest blunt blur blurred blurring blurs blush blushed blushes
blushing boa boar board boarded boarding boards boars boas boast boasted boasting boasts boat boats
bob bobbed bobbing bobs bode bodies body bog bogs boil boiled boiling boils bold bolder boldest bolt
bolted bolting bolts bomb bombed bombing bombs bone bones bong bongs bonnet bonnets bonus bonuses
boo book booked booking books boom boomed booming booms boon boons boost boosted boosting boosts
boot booted booth booths booting boots border bore bored bores boring born borne borrow borrowed
borrows boss bosses both bother bottle bottles bottom bounce bounced bounces bouncing bound bout
bouts bow bowed bowing bowl bowled bowling bowls bows box boxed boxes boxing boy boys brace braced
braces bracing brag bragged bragging brags braid braided braiding braids brain brains brake braked
brakes braking bran branch branches brass brat brats brave braved braver braves bravest braving
bravo bray brayed braying brays bread breads break breaking breaks breath bred breed breeding breeds
breeze breezes brew brewed brewing brews brick bricks bride brides bridge bridges brief briefer
briefest bright brighter brim brims bring bringing brings brisk brisker briskest broad broader
broadest broke broken bronze brood brooded brooding broods brook brooks broom brooms brother
brothers brought brow brown browner brownest brows bruise bruised bruises bruising brush brushed
brushes brushing brute brutes bubble bubbled bubbles bubbling buck bucket buckets bucks bud budge
budged budges budging buds bug bugged bugging bugle bugles bugs build building builds built bulb
bulbs bulk bull bulls bump bumped bumping bumps bun bunch bunches bunk bunks bunnies bunny buns buoy
buoys buried buries burn burned burning burns burnt burr burrs burst bursting bursts bury burying
bus buses bush bushes busier busiest busy but butler butlers butter buttered butters button buy
buying buys buzz buzzed buzzes buzzing by bye

cab cabin cabins cable cables cabs cad cadet cadets cads cafe cafes cage cages cake cakes call
called calling calls calm calmed calmer calmest calming calms cam came camel camels cameo cameos
camera cameras camp camped camping camps cams can canal canals cancel candies candle candles candy
cane canes cannot canoe canoes canon canons cans canteen cap cape caper capers capes capital capped
capping caps car card cards care cared careful cares caring carpet carpets carried carries carrot
carrots carry carrying cars cart carts carve carved carves carving case cases cash cashed cashes
cashing cast casting castle castles casts cat catch catches catching cater catered catering caters
cats cattle caught cause caused causes causing cave caves cease ceased ceases ceasing cedar cede
ceded cedes ceding cell cellar cellars cello cellos cells cent center cents certain chain chained
chaining chains chair chairs chalk chalks chance change changed changes changing channel chant
chanted chanting chants chaos chap chapel chapels chaps char charge charged charges charging charm
charmed charming charms chars chart charted charting charts chase chased chases chasing chat chats
chatted chatting cheap cheaper cheapest cheat cheated cheating cheats check checked checking checks
cheek cheeks cheer cheered cheering cheers cheese cheeses chef chefs cherries cherry chess chest
chests chew chewed chewing chews chic chick chicks chief chiefs child children chill chilled
chilling chills chime chimed chimes chiming chin china chins chip chipped chipping chips chirp
chirped chirping chirps choice choke choked chokes choking choose chooses choosing chop chopped
chopping chops chord chords chore chores chorus choruses chose chosen chug chugged chugging chugs
chum chute chutes cider ciders cigar cigars cinema cinemas circle circus circuses cite cited cites
cities citing city civic civil clad claim claimed claiming claims clam clamp clamped clamping clamps
clams clan clans clap clapped clapping claps clash clashed clashes clashing clasp clasped clasping
clasps class claw clawed clawing claws clay clean cleaned cleaner cleanest cleaning cleans clear
cleared clearer clearest clearing clearly clears cleave cleaved cleaves cleaving clever click
clicked clicking clicks client cliff cliffs climb climbed climbing climbs cling clinging clings clip
clipped clipping clips cloak cloaked cloaking cloaks clock clocks clod clods clog clogged clogging
clogs close closed closer closes closest closing clot cloth cloths clots cloud clouds clove cloves
clown clowns club clubs clue clues clung coach coaches coal coals coast coasts coat coats coax
coaxed coaxes coaxing cob cobs cod code codes cods coed coffee coffees cog cogs coil coiled coiling
coils coin coins cola cold colder coldest collar collars collect color colored coloring colors colt
colts column comb combed combing combs come comes comet comets comic comics coming command common
compare complete computer con cone cones connect cons consider contact contain content continue
control coo cooed cooing cook cooked cookie cookies cooking cooks cool cooled cooler coolest cooling
cools coop coops coos cop cope coped copes copied copies coping cops copy copying coral corals cord
cords core cores cork corks corn corner corners corns correct cost costing costs cot cots cotton
couch couches cough coughed coughing coughs could count counted counties counting country counts
county coup couple course court courts cousin cousins cove cover covered covering covers coves cow
cower cowered cowering cowers cows coy cozier coziest cozy crab crabs crack cracked cracking cracks
craft crafts cram crammed cramming crams crane cranes crank cranked cranking cranks crash crashed
crashes crashing crate crater craters crates crave craved craves craving crawl crawled crawling
crawls creak creaked creaking creaks cream creams crease creased creases creasing create created
creates creating credit creed creeds creek creeks creep creeping creeps crept crest crests crew
crews crib cribs cried cries crime crimes crisp crisper crispest critic critics croak croaked
croaking croaks crook crooks croon crooned crooning croons crop crops cross crossed crosses crossing
crow crowd crowded crowding crowds crown crowned crowning crowns crows crude cruel crueler cruelest
cruise cruised cruises cruising crumb crumbs crush crushed crushes crushing crust crusts cry crying
cub cube cubes cubs cud cue cued cues cuing cult cults cup cups curb curbs cure cured cures curing
curl curled curling curls current curse cursed curses cursing curt curtain curtains curtsied
curtsies curtsy curve curved curves curving custom cut cute cuter cutest cuts cutting cycle cymbal
cymbals cyst cysts czar czars

dab dabbed dabbing dabs dad dads daft daily dairies dairy dais daisies daisy dale dales dam dame
dames damp damper dampest dams dance danced dancer dancers dances dancing dandy danger dank dapper
dare dared dares daring dark darker darkest dart darts dash dashed dashes dashing data date dated
dates dating datum daughter dawn dawns day days daze dazed dazes dazing dazzle dazzled dazzles
dazzling dead deaf deal dealer dealers dealing deals dealt dean deans dear dearer dearest death
debate debated debates debating debt debts debut debuts decent decide decided decides deciding deck
decks deed deeds deem deemed deeming deems deep deeper deepest deer defend defended defends defied
defies deft defy defying degree delay delayed delaying delays delete deleted deletes deleting dell
dells delta deltas demand demanded demands demon demons den denied denies denim dens dense denser
densest dent dental dented denting dents deny denying depart departed departs depot depots depth
desert deserts design desire desired desires desiring desk desks despite dessert desserts detail
detailed details deter deterred deters detest detested detests device devil devils dew dews dial
dialed dialing dials diaries diary dice did die died dies diesel diet diets dig digging digs dilemma
dill dills dim dime dimes dimmed dimming dims din dine dined diner diners dines dinette dinettes
dining dinned dinner dinners dinning dins dint dip dipped dipping dips dire direct dirge dirt
dirtier dirtiest dirty disc discover discs dish dished dishes dishing disk disks display distance
ditch ditches dither dithered dithers ditto diva divas dive dived diver divers dives divide diving
dizzy do dock docked docking docks doctor doctors dodge dodged dodges dodging doe does dog dogs
doing dole doled doles doling doll dollar dollars dolls dolt dolts dome domes don done donkey
donkeys donned donning dons doom door doors dork dorks dorm dorms dose doses dot dote doted dotes
doting dots dotted dotting double doubt doubted doubting doubts dough dour douse doused douses
dousing dove doves down doze dozed dozen dozens dozes dozing drab draft drafted drafting drafts drag
dragged dragging dragon dragons drags drain drained draining drains drama dramas drank drape draped
drapes draping draw drawer drawers drawing drawl drawled drawling drawls drawn draws dread dreaded
dreading dreads dream dreamed dreamer dreamers dreaming dreams dress dressed dresser dressers
dresses dressing drew dried dries drift drifted drifting drifts drill drilled drilling drills drink
drinking drinks drip dripped dripping drips drive driven driver drivers drives driving drone drones
drool drooled drooling drools droop drooped drooping droops drop dropped dropping drops drove drown
drowned drowning drowns drug drugs drum drummed drummer drummers drumming drums drunk dry drying
dual dub dubbed dubbing dubs duck ducked ducking ducks duct ducts dud dude dudes duds due duel duels
duet duets duke dukes dull duller dullest dump dumped dumping dumps dune dunes dunk dunked dunking
dunks duo duos dupe dupes during dusk dust dusted dusting dusts duties duty dwarf dwell dwelled
dwelling dwells dye dyed dyeing dyer dyes dying

each eager eagle eagles ear earl earlier earliest earls early earn earned earning earns ears earth
earths ease eased easel easels eases easier easiest easily easing east easy eat eaten eater eateries
eaters eatery eating eats ebb echo echoed echoes echoing edge edges edible edict edicts edit edited
editing editor editors edits eek eel eels eerie effect effects effort egg eggs ego egos eh eight
eighteen eighth eighty either eject ejected ejecting ejects eke eked ekes eking elate elated elates
elating elbow elbows elder elders elect elected electing elects element eleven elf elfin elite elk
elks elm elms else elude eluded eludes eluding elves email ember embers emblem emblems emerge
eminent emir emirs emit emits emitted emitting emote emoted emotes emoting emotion emptied empties
empty emptying emu emus enact enacted enacting enacts encore encores end ended ending ends endure
endured endures enduring enemies enemy energy engine engines enjoy enjoyed enjoying enjoys enlist
enlisted enlists ennui enough enrage enraged enrages enraging ensue ensued ensues ensuing enter
entered entering enters entice enticed entices enticing entire entity entree entrees entries entry
envied envies envy envying eon eons epic equal equaled equaling equals equation era eras erase
erased erases erasing ergo erode eroded erodes eroding err erred erring error errors errs erupt
erupted erupting erupts escape escaped escapes escaping essay essays essence estate estates esteem
esteemed esteems eternal ether ethic ethos etude etudes evade evaded evades evading eve even evening
evenings event events ever every everyone eves evict evicted evicting evicts evil ewe ewes exact
exactly exam example exams except exert exerted exerting exerts exist existed existing exists exit
exited exiting exits expect expected expert experts explain express extra extras eye eyed eyeing
eyes

fable fables face faced faces facing fact facts fad fade faded fades fading fads fail failed failing
fails failure faint fainted fainter faintest fainting faints fair fairer fairest fairies fairly
fairs fairy faith fake faked fakes faking falcon falcons fall falling falls false falter faltered
falters fame families family famous fan fancied fancies fancy fancying fang fangs fanned fanning
fans far farm farmed farmer farmers farming farms fast fasted fasten fastened fastens faster fastest
fasting fasts fat fatal fate fates father fathers fault faults favor favored favoring favorite
favors fawn fawns fear feared fearing fears feast feasted feasting feasts feat feather feathers
feats feature fed fee feed feeder feeders feeding feeds feel feeling feels fees feet feint fell
fellow fellows felt fence fences fend fended fending fends fern ferns ferries ferry fetch fetched
fetches fetching fete fetes fetter fettered fetters feud feuds fever fevers few fewer fewest fez fib
fibbed fibbing fibs fiddle fiddles field fields fiend fiends fiery fife fifes fifteen fifth fifty
fig fight fighting fights figs figure file filed files filing fill filled filling fills film filmed
filming films fin final finale finales finally find finder finders finding finds fine finer finest
finger fingers finish finished finishes fins fir fire fired fires firm firmer firmest firs first
fish
fished fishes fishing fist fists fit fits fitted fitting five fives fix fixed fixes fixing fizz
fizzed fizzes fizzing fjord fjords flag flags flake flakes flame flames flap flapped flapping flaps
flare flared flares flaring flash flashed flashes flashing flask flasks flat flaunt flaunted flaunts
flavor flea fleas fled flee fleeing flees fleet fleets flesh flew flick flicked flicking flicks
flies flight flights fling flinging flings flip flipped flipping flips flirt flirted flirting flirts
float floated floating floats flock flocks flood flooded flooding floods floor floors flop flopped
flopping flops flour flours flow flowed flower flowers flowing flown flows flu fluid flush flushed
flushes flushing flute flutes flutter flutters fly flying foal foals foam foamed foaming foams fob
fobs foci focus foe foes fog foggy fogs foil foiled foiling foils fold folded folding folds folk
folks follow followed follows fond fonder fondest font fonts food foods fool fooled fooling fools
foot for force forced forces forcing ford fords fore forest forests forget forgets forgot fork forks
form formal formed former forming forms fort forth forts forty forward foul found four fourteen
fourth fowl fowls fox foxes frail frame framed frames framing frank fraud fray frays free freed
freedom freeing frees freeze freezes freezing fresh fresher freshest fret frets fretted fretting
fried friend friends fries fringe fringes fro frog frogs from front fronts frost frosts frown
frowned frowning frowns froze frozen fruit fruits fry frying fudge fuel fuels full fuller fullest
fully fume fumed fumes fuming fun function fund funded funding funds funnier funniest funny fur furs
fuse fused fuses fusing fuss fussed fusses fussing future

gab gabbed gabbing gabs gag gaga gags gain gained gaining gains gait gaits gal gala galas gale gales
gall galls gals game games gang gangs gap gape gaped gapes gaping gaps garage garages garden gardens
garlic gas gases gash gashes gasp gasped gasping gasps gate gates gather gathered gathers gave gawk
gawked gawking gawks gaze gazed gazes gazing gear gears geese gel gels gem gems gene general genes
genie genies genius gent gentle gentler gentlest gents germ germs get gets getting ghost ghosts
giant giants gift gifts gig giggle giggled giggles giggling gigs gill gills gin ginger gins girl
girls gist gists give given gives giving glad glade glades glance glanced glances glancing glare
glared glares glaring glass glasses gleam gleamed gleaming gleams glee glen glens glide glided
glides gliding glint glinted glinting glints gloat gloated gloating gloats globe globes gloom glory
glove gloves glow glowed glowing glows glue glued glues gluing gnat gnats gnaw gnawed gnawing gnaws
gnome gnomes gnu gnus go goal goals goat goats god gods goes going gold golden golf gone gong gongs
goo good goodbye goofy goon goons goose gore gored gores gorge gorges goring gory gospel got gourd
gourds
gown gowns grab grabbed grabbing grabs grace graced graces gracing grade graded grades grading grain
grains gram grams grand grander grandest grant granted granting grants grape grapes grass grasses
grate grated grates grating grave graves gray grayer grayest graze grazed grazes grazing grease
greased greases greasing great greater greatest green greener greenest greet greeted greeting greets
grew grey grid grids grief grill grilled grilling grills grim grin grind grinding grinds grinned
grinning grins grip gripped gripping grips grit grits groan groaned groaning groans groom grooms
grope groped gropes groping gross ground group grouped grouping groups grove groves grow growing
growl growled growling growls grown grows growth grub grunt grunted grunting grunts guard guarded
guarding guards guess guessed guesses guessing guest guests guff guide guided guides guiding guilt
guitar guitars gulf gulfs gull gulls gulp gulped gulping gulps gum gums gun gunk guns guru gurus
gush gushed gushes gushing gust gusto gusts gut guts gutter gutters guy guys gym gyms

ha habit habits hack hacks had hag hags hail hailed hailing hails hair hairs hale half hall halls
halo halos halt halted halting halts ham hamlet hamlets hammer hammered hammers hams hand handed
handing handle handled handles handling hands handy hang hanging hangs hank hanks happen happened
happens happier happiest happy hard harder hardest hare harem harems hares hark harm harmed harming
harms harp harps harsh harsher harshest hart harts has haste hasty hat hatch hatched hatches
hatching hate hated hates hath hating hats haul hauled hauling hauls haunt haunted haunting haunts
have haven havens having hawk hawks hay haze hazel hazy he head headed heading heads heal healed
healer healers healing heals health heap heaped heaping heaps hear heard hearing hears heart hearth
hearths hearts heat heated heater heaters heath heaths heating heats heave heaved heaven heavens
heaves heavier heaviest heaving heavy heck hedge hedged hedges hedging heed heeded heeding heeds
heel heeled heeling heels heft hefty height heir heirs heist heists held hell hello helm helmet
helmets helms help helped helpful helping helps hem hemline hemlines hemmed hemming hemp hems hen
hence hens her herb herbs herd herds here hermit hermits hero heroes heron herons hers herself hew
hewed hewing hews hey hi hick hid hidden hide hides hiding high higher highest hike hiked hiker
hikers hikes hiking hill hills hilt him himself hinder hinge hinges hint hinted hinting hints hip
hips hire hired hires hiring his hiss hissed hisses hissing history hit hither hits hitter hitters
hitting hive hives hmm hoard hoarded hoarding hoards hob hobbies hobby hobs hock hoe hoes hog hogs
hoist hoisted hoisting hoists hold holding holds hole holes hollow holy home homes honest honey
honeys honk honked honking honks honor honored honoring honors hood hoods hoofer hook hooked hooking
hooks hoop hoops hoot hooted hooting hoots hop hope hoped hopes hoping hopped hopping hops horn
horns horrid horse horses hose hosed hoses hosing host hosted hosting hosts hot hotel hotels hotter
hound hounds hour hours house houses hover hovered hovering hovers how however howl howled howling
howls hub hubs hue hues hug huge huger hugest hugged hugging hugs huh hulk hulks hull hulls hum
human humans humid hummed humming humor hump humps hums hunch hunched hunches hunching hundred hung
hunger hungry hunk hunks hunt hunted hunter hunters hunting hunts hurl hurled hurling hurls hurrah
hurried hurries hurry hurrying hurt hurting hurtle hurtled hurtles hurtling hurts husband hush
hushed hushes hushing hut huts hymn hymns

i ice iced ices icier iciest icing icon icons icy idea ideal ideas idiom idioms idle idled idler
idlers idles idling idol idols if iffy igloo igloos ignite ignited ignites igniting ignore ilk ill
image images imitate imitated imitates immense imp import imps in inane inch inches include income
indeed indigo inept inert infant infants infer inferred infers ink inks inky inlet inlets inmate
inmates inn innate inner inns input insane insect insects insert inserted inserts inset inside
insist insisted insists instant instead intact intend intended intends intense intent intents intern
internet
interns intimate into invent invented invents invest invested invests invite invited invites
inviting ion ions iota irate ire iris irises iron ironed ironing irons is island islands isle isles
issue issues it itch itched itches itching item items its itself ivory ivy

jab jabbed jabbing jabs jack jacket jackets jacks jade jail jailed jailing jails jam jamb jambs
jammed jamming jams jar jars jaw jaws jay jays jazz jean jeans jeep jeeps jeer jeered jeering jeers
jellies jelly jerk jerks jest jested jester jesters jesting jests jet jets jewel jewels jig jigs
jinx jinxes jive job jobs jog jogged jogging jogs join joined joiner joiners joining joins joint
joints joke joked joker jokers jokes joking jolly jolt jolted jolting jolts jot jots jotted jotting
joy joys judge judged judges judging judo jug juggle juggled juggles juggling jugs juice juices jump
jumped jumping jumps jungle jungles junior junk juries jury just jut juts jutted jutting

kale karma kayak kayaks keel keels keen keener keenest keep keeper keepers keeping keeps keg kegs
kelp ken kept kernel kettle kettles key keys kick kicked kicking kicks kid kidney kidneys kids kill
killed killing kills kiln kilns kilt kilts kin kind kinder kindest kinds king kings kink kinks kiss
kissed kisses kissing kit kitchen kite kites kits kitten kittens kiwi kiwis knead kneaded kneading
kneads
knee kneel kneeling kneels knees knell knelled knelling knells knelt knew knife knight knights knit
knits knitted knitting knob knobs knock knocked knocking knocks knot knots know knowing known knows

lab label labeled labeling labels labs lace laced laces lacing lack lacked lacking lacks lacy lad
ladder ladders laden ladies ladle ladles lads lady lag lagged lagging lagoon lagoons lags laid lain
lair lairs lake lakes lamb lambs lame lamer lamest lamp lamps lance lances land landed landing lands
lane lanes language lank lantern lanterns lap laps lapse lapsed lapses lapsing lard large larger
largest lark larks laser lasers lash lashed lashes lashing lass lasses last lasted lasting lasts
latch latches late lately latent later latest lather lathered lathers latte latter lattes laugh
laughed laughing laughs lava lavish law lawn lawns laws lax lay layer layers laying lays lazier
laziest lazy lead leader leaders leading leads leaf league leagues leak leaked leaking leaks lean
leaned leaner leaners leanest leaning leans leap leaped leaping leaps leapt learn learned learning
learns lease leased leases leasing least leave leaves leaving led ledge ledges lee leek leeks leer
leered leering leers left leg legal legend legends legs lemon lemons lend lending lends length
lenient lens lenses lent lentil less lesser lesson lessons lest let lets letter letters letting
level lever levers liar liars library lice license lick licked licking licks lid lids lie lien liens
lies lieu life lift lifted lifting lifts light lighter lightest lighting lights like liked likely
likes liking lilies lilt lilted lilting lilts lily lima limb limbs lime limes limit limited limiting
limits limp limped limping limps line linear lined linen linens liner liners lines lining link
linked linking links lint lion lions lip lips lisp lisped lisping lisps list listed listen listened
listens listing lists lit liter liters lithe litter littered litters little live lived lively liver
livers lives living lizard lizards llama llamas lo load loaded loading loads loaf loafed loafing
loafs loam loan loaned loaning loans loathe loathed loathes loathing lob lobbed lobbies lobbing
lobby lobe lobes lobs local lock locked locking locks lodge lodged lodges lodging loft lofts log
logic logo logs loin loins loll lone lonely long longed longer longest longing longs look looked
looking looks loom loomed looming looms loon loons loop looped looping loops loose looser loosest
loot looted looting loots lop lope lopped lopping lops lord lore lose loser losers loses losing loss
lost lot lots loud louder loudest lounge lounged lounges lounging lout louts love loved lovely lover
lovers loves loving low lower lowered lowering lowers lowest loyal luck luckier luckiest lucky lug
lugged lugging lugs lull lulled lulling lulls lump lumps lunar lunch lung lunge lunged lunges
lunging lungs lure lured lures luring lurk lurked lurking lurks lush lute lutes lye lynx lynxes lyre
lyres lyric lyrics

ma mace maces machine mad made magic magnet magnets maid maids mail mailed mailing mails maim maimed
maiming maims main mainly major make maker makers makes making male mall malls malt mama mamas
mammal man manage managed manager manages managing manatee manatees mane manes manic manner manners
manor manors mantis mantises mantle mantles many map maple maples mapped mapping maps mar marble
marbles march marched marches marching mare mares marine mark marked marking marks maroon marquee
marquees marred married marries marring marry marrying mars marsh marshes mart martini martinis
marts mash mashed mashes mashing mask masks mason masons mass masses mast master masters masts mat
match matched matches matching mate mated material mates math matinee matinees mating mats matte
matter mattered matters maul mauled mauling mauls may maybe mayor mayors maze mazes me mead meadow
meadows meads meal meals mean meaner meanest meanie meanies meaning means meant measure meat meats
medal medals media medium meek meeker meekest meet meeting meets mega meld melded melding melds
mellow melodies melody melon melons melt melted melting melts member members memo memory memos men
menace mend mended mender menders mending mends mental mentee mentees mention mentions mentor
mentors menu menus mercy mere merge merged merges merging merit merited meriting merits merrier
merriest merry mesa mesas mesh meshed meshes meshing mess message messed messes messing met metal
metals mete meted meteor meteors meter meters metes method methods meting metro mica mice middle
midst mien miens might mighty mild milder mildest mile miler milers miles milk milked milking milks
mill million mills mime mimed mimes miming mince minced minces mincing mind minded minding minds
mine mined miner miners mines mini mining mink minks minnow minnows minor minors mint minted minting
mints minuet minus minute minutes mirror mirrors mirth miser misers miss missed misses missing mist
mister mists misty mite mites mitre mitres mitt mitten mittens mitts mix mixed mixer mixers mixes
mixing moan moaned moaning moans moat moats mob mobs mock mocked mocking mocks mode model models
modem modems modern modes modest moist moister moistest mold mole moles molt molted molting molts
mom moment moments moms monarch money monk monkey monkeys monks month months moo mood moods mooed
mooing moon moons moor moors moos moose moot mop mope moped mopes moping mopped mopping mops moral
morals more morning moss mosses most mostly mote motel motels motes moth mother mothers moths motion
motions motive motor motors motto mottos mound mounds mount mountain mounted mounting mounts mourn
mourned mourning mourns mouse mouth mouths move moved moves movie movies moving mow mowed mowing
mows much mud muddy muff muffs mug mugs mule mules munch munched munches munching mural murals
murmur muscle muse mused muses museum museums music musing musk musket muskets must mutant mute
muted mutes muting mutiny mutt mutter muttered mutters mutts my myself myth myths

nab nabbed nabbing nabs nag nagged nagging nags nah nail nailed nailing nails naive name named names
nap nape napped napping naps narrow nary nasal nasty nation nations native natural nature natures
naval nave naves navy nay near nearby neared nearer nearest nearing nearly nears neat neater neatest
neatly neck necks nee need needed needing needle needles needs neigh neither neon nerd nerds nerve
nerves nest nested nesting nestle nestled nestles nestling nests net nets netted netting nettle
nettles never new newer newest newt newts next nib nibs nice nicer nicest nickel nickels niece
nieces nifty nigh night nights nil nimble nine nineteen ninety ninny ninth nip nipped nipping nips
nit nitrate nits no noble nobler noblest nobody nod nodded nodding node nodes nods noel noise noises
noisy nomad nomads none noodle noodles nook nooks noon nope nor norm normal norms north nose noses
not notch notches note noted notes nothing notice noticed notices noticing noting notion notions
noun nouns novel novels now nub nubs nudge nudged nudges nudging nuked null numb number numbers nun
nuns
nurse nurses nut nutmeg nuts

oaf oafs oak oaks oar oars oasis oat oath oaths oats obey obeyed obeying obeys object objects oboe
obvious occur ocean oceans odd odder oddest oddity ode odes of off offer offered offering offers
office offices often ogle ogre ogres oh oil oiled oiling oils oily oink okay old older oldest olive
olives omelet omelets omen omens omit omits omitted omitting on once one ones onion onions online
only onset onto oops ooze oozed oozes oozing opal open opened opening opens opera operas option opus
opuses or oral orange oranges orb orbit orbits orbs order ordered ordering orders ordinary ore ores
organ organs orient original ornate other others otter otters ouch ought ounce ounces our ours oust
ousted ousting ousts out outer outfit outfits outing output outside ova oval oven ovens over owe
owed owes owing owl owls own owned owner owners owning owns ox oyster oysters

pa pace paced paces pacing pack package packed packing packs pact pacts pad pads page paged pages
paging paid pail pails pain pains paint painted painter painters painting paints pair paired pairing
pairs pal palace palaces palate pale paler palest pall palls palm palms pals pan panda pandas pane
panel panels panes pang pangs panic pans pant panted panting pants papa papas paper papers parade
parades parcel parcels pare pared parent parents pares paring park parked parking parks parrot
parrots part parted parties parting parts party pass passed passes passing past pasta pastas paste
pastel pastes pat patch patched patches patching pate patent pates path paths patio patios patron
patrons pats patted patter pattern patting pause paused pauses pausing pave paved paves paving paw
pawn pawns paws pay paying pays pea peace peach peaches peak peaks peal peanut peanuts pear pearl
pearls pears peas peat peats pebble pebbles peck pecked pecking pecks pedal pedaled pedaling pedals
peek peeked peeking peeks peel peeled peeling peels peep peeped peeping peeps peer peered peering
peers peg pegged pegging pegs pelt pelted pelting pelts pen pencil pencils penne penned pennies
penning penny pens pent peon peons people pep pepper peppers per perch perched perches perching
perform perhaps period perk perks person persons pert pest pesto pestos pests pet petal petals
petite pets petted petting petty pew pews phase phases phone phones photo photos phrase phrases pi
piano pianos pica pick picked picking pickle pickles picks picnic picnics picture pie piece pieces
pied pier piers pies pig pigeon pigeons pigs pike pikes pile piled piles piling pill pillow pillows
pills pilot pilots pin pinch pinched pinches pinching pine pined pines pining pink pinker pinkest
pinned pinning pins pint pints pipe piped pipes piping pirate pirates pit pitch pitched pitches
pitching pith piths pits pity pizza pizzas place placed places placing plain plainer plainest plains
plan plane planes planet planets plank planks planned planning plans plant planted planter planters
planting plants plate plates play played player players playing plays plaza plazas plea plead
pleaded pleading pleads pleas please pleased pleases pleasing plenty plight plights plod plodded
plodding plods plop plot plots plotted plotting plow plowed plowing plows ploy pluck plucked
plucking plucks plug plugged plugging plugs plum plume plumes plump plums plus plush ply poach
poached poaches poaching pocket pockets pod pods poem poems poet poetry poets point pointed pointing
points poke poked pokes poking polar pole poles police policy polish polished polishes polite polka
poll polls pomp pond ponder pondered ponders ponds ponies pony poof pool pools poor poorer poorest
pop popped popping pops popular porch porches pore pores pork port ports pose posed poses posh
posing position positive possible post posted poster posters posting posts posy pot potato pots
pouch pouches pounce pounced pounces pouncing pound pounded pounding pounds pour poured pouring
pours pout pouted pouting pouts power practice praise praised praises praising prance pranced
prances prancing prank pranks prattle prattled prattles prawn prawns pray prayed praying prays preen
preened preening preens prefer prep present press pressed presses pressing pretend pretty prevent
previous prey price priced prices pricing pride pried pries prim prime prince princes print printed
printer printers printing prints prior prism prisms private prize prizes pro probably problem
process prod prodded prodding prods produce product program progress project prom prompt prone proof
prop proper properly property props prose protect proud prouder proudest prove proved proves provide
proving prowl prowled prowling prowls prune prunes pry prying pub public pubs puck pucker puckered
puckers pucks puddle puddles puff puffed puffing puffs pull pulled pulling pulls pulse pulsed pulses
pulsing puma pumas pump pumped pumping pumps pun punch punched punches punching punk punks puns punt
punts puny pup pupil pupils puppet puppets puppies puppy pups pure purer purest purl purple purpose
purr purred purring purrs purse purses push pushed pushes pushing put puts putting puzzle puzzles
pyre pyres

quack quacked quacking quacks quad quake quaked quakes quaking quart quarts quay quays queen queens
quell quelled quelling quells quest question quests queue quick quicker quickest quickly quiet
quieter quietest quilt quilts quip quips quit quite quits quitting quiz quizzed quizzes quizzing
quote quoted quotes quoting

rabbit rabbits race raced racer racers races racing rack racket racks radar radars radio radios raft
rafts rag rage raged rages raging rags rah raid raided raider raiders raiding raids rail rails rain
rained raining rains rainy raise raised raises raising rake raked rakes raking ram rammed ramming
ramp ramps rams ran ranch ranches random rang range ranged ranges ranging rank ranked ranking ranks
rant ranted ranting rants rap rapid rapped rapping raps rapt rare rarely rarer rarest rash rasp
rasps rat rate rated rater raters rates rather rating ratio ratios rats rattle rattled rattles
rattling rave raved raven ravens raves raving raw ray rays raze razor razors reach reached reaches
reaching react reacted reacting reacts read reader readers reading reads ready real really realm
realms ream reams reap reaped reaping reaps rear reared rearing rears reason reasons rebel rebels
receive recent recipe recipes recite recited recites reciting record red redo reduce reed reeds reef
reefs reek reeked reeking reeks reel reeled reeling reels refer referred refers refuse refused
refuses refusing regal region regions regular reign reigned reigning reigns rein reins relate
related relates relating relax relaxed relaxes relaxing release relent relented relents relic relics
relied relies rely relying remain remained remains remake remember remind reminded reminds remit
remits remitted remote remove rend rending rends rent rented renter renters renting rents repair
repaired repairs repeat repeated repeats replace replied replies reply replying report reported
reports request require required rescue rescued rescues rescuing resent resented resents reset
resets resin resins resist resisted resists respect response rest rested resting rests result
results retail retain retained retains retina retinas retire retired retires retiring retreat retro
return returned returns rev reveal revealed reveals reverse review reviews revs revue revues revved
revving rhyme rhymed rhymes rhyming rhythm rhythms rib ribbon ribbons ribs rice rich richer richest
rid ridden ridding riddle riddles ride rider riders rides ridge ridges riding rids rife rifle rifles
rift rifts rig right rights rigid rigs rile riled riles riling rim rime rims rind rinds ring ringing
rings rink rinks rinse rinsed rinses rinsing riot riots rip ripe ripen ripened ripening ripens riper
ripest ripped ripping ripple rippled ripples rippling rips rise risen rises rising risk risked
risking risks rite rites ritz rival rivals river rivers road roads roam roamed roaming roams roar
roared roaring roars roast roasted roasting roasts rob robbed robbing robe robes robin robins robot
robots robs rock rocked rocket rockets rocking rocks rod rode rodeo rodeos rods roe roes role roles
roll rolled rolling rolls roman roof roofs rook rooks room rooms roost roosted roosting roosts root
rooted rooting roots rope roped ropes roping rose roses rosy rot rotate rote rots rotted rotten
rotting rough rougher roughest round rounded rounding rounds route routes routine routines rove
roved roves roving row rowed rower rowers rowing rows royal rub rubbed rubber rubbing rubies rubs
ruby rude ruder rudest rue rued rues rug rugs ruin ruined ruing ruining ruins rule ruled ruler
rulers rules ruling rum rumor rumors rums run rune runes rung rungs runner runners running runs
rural ruse ruses rush rushed rushes rushing rust rusted rusting rustle rustled rustles rustling
rusts rusty rut ruts rye

sack sacks sad saddle saddles sadly safe safely safer safest safety sag saga sagas sage sages sagged
sagging sags said sail sailed sailing sailor sailors sails saint saints sake salad salads sale sales
salmon salon salons salsa salsas salt salted salting salts salty salute saluted salutes saluting
same sample samples sand sandal sandals sanded sanding sands sandy sane saner sanest sang sank sap
sapped sapping saps sari sash sashes sass sassed sasses sassing sat sate sated sateen sates satin
sating satins satire sauce sauces sauna saunas savage save saved saver savers saves saving saw sax
say saying says scale scaled scales scaling scam scams scan scanned scanning scans scant scar scarab
scarabs scare scared scares scarf scaring scars scene scenes scenic scent scents school schools
scoff scoffed scoffing scoffs scold scolded scolding scolds scone scones scoop scooped scooping
scoops scoot scooted scooting scoots score scored scores scoring scour scoured scouring scours scout
scouted scouting scouts scowl scowled scowling scowls scrape scraped scrapes scraping scream
screamed screams screen screens screw screwed screwing screws script scripts scrub scrubbed scrubs
sea seal sealed sealing seals seam seams sear search searched searches seared searing sears seas
season seasons seat seated seating seats second seconds secret secrets sect section sects security
sedate see seed seeded seeding seeds seedy seeing seek seeker seekers seeking seeks seem seemed
seeming seems seen seep seeped seeping seeps seer seers sees seethe seethed seethes seething seize
seized seizes seizing seldom select self sell seller sellers selling sells semi senate senates send
sender senders sending sends senile senior sense sensed senses sensing sent sentence sentries sentry
separate sepia serene serf series sermon sermons serum serums serve served server servers serves
service serving sesame set sets settee settees setter setters setting settle settled settles
settling seven seventh seventy sever several severe severed severing severs sew sewed sewer sewers
sewing sewn sews shack shacks shade shaded shades shading shadow shadows shaft shafts shake shaker
shakers shakes shaking shall sham shame shamed shames shaming shams shape shaped shapes shaping
shard shards share shared shares sharing shark sharks sharp sharper sharpest shave shaved shaves
shaving shawl shawls she shear sheared shearing shears shed shedding sheds sheen sheep sheer sheet
sheets shelf shell shelled shelling shells shield shields shift shifted shifting shifts shin shine
shined shines shining shins shiny ship shipped shipping ships shirk shirked shirking shirks shirt
shirts shiver shivered shivers shock shocked shocking shocks shod shoe shoes shone shoo shook shoot
shooting shoots shop shopped shopping shops shore shores short shorter shortest shot shots should
shout shouted shouting shouts shove shoved shoves shoving show showed shower showers showing shown
shows shrine shrines shrink shrinks shrub shrubs shrug shrugged shrugs shuffle shuffled shuffles
shun shunned shunning shuns shut shuts shutting shy sic sick sicker sickest side sided sides
sidewalk siding sidle siege sieges sienna sieve sieves sift sifted sifting sifts sigh sighed sighing
sighs sight sights sign signal signals signed signing signs silence silent silk silks sill sillier
silliest silly silo silt silver similar simmer simmered simmers simple simpler simplest simply sin
since sing singe singed singeing singer singers singes singing single sings sinister sink sinking
sinks sinned sinner sinners sinning sins sip sipped sipping sips sir sire siren sirens sires sirs
sister sisters sit site sited sites siting sits sitter sitters sitting six sixteen sixth sixty size
sizes skate skated skater skaters skates skating sketch sketched sketches ski skid skidded skidding
skids skied skier skiers skies skiff skiffs skiing skill skills skim skimmed skimming skims skin
skins skip skipped skipping skips skirt skirted skirting skirts skis skit skits skull skulls skunk
skunks sky slab slabs slain slam slammed slamming slams slang slant slanted slanting slants slap
slapped slapping slaps slash slat slate slated slates slating slay slaying slays sled sleds sleek
sleeker sleekest sleep sleeping sleeps sleet sleets sleeve sleeves slept slew slice sliced slices
slicing slick slid slide slider sliders slides sliding slim slime sling slinging slings slip slipped
slipping slips slit slits slitting slob slobs slop slope sloped slopes sloping slot sloth sloths
slots slow slower slowest slowly slug slugs slum slump slumped slumping slumps slums slur slush sly
small smaller smallest smart smarter smartest smash smashed smashes smashing smear smeared smearing
smears smell smelled smelling smells smile smiled smiles smiling smirk smirked smirking smirks smite
smites smith smiths smiting smitten smock smocks smog smoke smoked smoker smokers smokes smoking
smooth smoother smote smug snack snacks snag snags snail snails snake snakes snap snapped snapping
snaps snare snared snares snaring snarl snarled snarling snarls sneak sneaked sneaker sneakers
sneaking sneaks sneer sneered sneering sneers sneeze sneezed sneezes sneezing snide sniff sniffed
sniffing sniffs snip snipe sniped snipes sniping snipped snipping snips snob snobs snore snored
snores snoring snort snorted snorting snorts snout snouts snow snowed snowing snows snowy snub snug
so soak soaked soaking soaks soap soaped soaping soaps soar soared soaring soars sob sobbed sobbing
sober sobs social sock socks sod soda sodas sofa sofas soft softer softest soil soils solar sold
sole solemn soles solid solo solos solve solved solves solving some somebody someone son sonata
sonatas song songs sonic sonnet sonnets sons soon sooner soonest soot soothe soothed soothes
soothing sop sore sores sorry sort sorted sorting sorts sot soul souls sound sounded sounding sounds
soup soups sour source sourer sourest south sow sowed sowing sows soy spa space spaces spade spades
spam spammed spamming spams span spanned spanning spans spar spare spared spares sparing spark
sparked sparking sparks sparred sparring spars sparse spas spat spats speak speaker speakers
speaking speaks spear speared spearing spears special sped speech speed speeding speeds spell
spelled spelling spells spend spending spends spent spew sphere spheres spice spiced spices spicing
spider spiders spied spies spike spiked spikes spiking spill spilled spilling spills spin spine
spines spinning spins spire spires spirit spirits spit spite spited spites spiting spits spitting
splash splashed splashes spleen spleens split splits spoil spoiled spoiling spoils spoke spoken
spokes spool spools spoon spoons spore spores sport sported sporting sports spot spots spotted
spotting spout spouts spray sprayed spraying sprays spread sprig sprigs spring springs sprint
sprinted sprints sprite sprites sprout sprouts spry spun spur spurn spurned spurning spurns spurs
spy spying square squares squash squashed squashes squid squids squire squires stab stable stables
stack stacked stacking stacks staff staffs stag stage staged stages staging stags staid stain
stained staining stains stair stairs stake stakes stale staler stalest stalk stalked stalking stalks
stall stalled stalling stalls stamp stamped stamping stamps stance stances stand standard standing
stands stanza stanzas star stare stared stares staring stark starred starring stars start started
starter starters starting starts starve starved starves starving stash stashes state stated states
stating statue statues stature statures status statute statutes stay stayed staying stays stead
steady steak steaks steal stealing steals steam steamed steamer steamers steaming steams steed
steeds steel steeled steeling steels steep steeped steeper steepest steeping steeps steer steered
steering steers stein steins stem stemmed stemming stems stent step stepped stepping steps stern
sterner sternest stew stewed stewing stews stick sticking sticks sticky sties stiff stiffer stiffest
still stiller stillest sting stinging stings stink stinking stinks stint stints stir stirred
stirring stirs stitch stitched stitches stoat stoats stoke stoked stokes stoking stole stolen stomp
stomped stomping stomps stone stoned stones stoning stony stood stool stools stoop stooped stooping
stoops stop stopped stopping stops store stored stores stories storing stork storks storm stormed
storming storms story stout stove stoves stow straight strain strained strainer strains strange
strap straps straw straws stray strayed straying strays stream streamed streamer streams street
streets stress stressed stresses strict stride strides striding strike strikes striking string
strings strip stripe stripes stripped strips stroke stroked strokes stroking stroll strolled strolls
strong stronger strum strummed strums strut struts strutted stub stubs stuck stud student studied
studies
studio studios studs study studying stuff stuffed stuffing stuffs stump stumps stun stung stunned
stunning stuns stunt stunts sty style styled styles styling sub subject subs subtle success such
sudden suds sue sued suede suedes sues suet sugar sugars suing suit suite suited suites suiting
suitor suitors suits sulk sulked sulking sulks sum summed summer summers summing summit summits sump
sums sun sung sunk sunlit sunny suns sunset sunsets sup super supper suppers supply support suppose
sups sure surer surest surf surface surfed surfing surfs surge surged surges surging swab swam swamp
swamps swan swans swap swapped swapping swaps swat swats swatted swatting sway swayed swaying sways
swear swearing swears sweat sweated sweater sweaters sweating sweats sweep sweeping sweeps sweet
sweeter sweetest sweets swell swelled swelling swells swept swift swig swigs swill swilled swilling
swills swim swimming swims swine swing swinging swings swipe swiped swipes swiping swirl swirled
swirling swirls switch switched switches swoon swooned swooning swoons swoop swooped swooping swoops
sword swords swore swung syrup syrups system systems

tab table tables tablet tablets tabs tack tacked tacking tacks taco tact tad tag tagged tagging tags
tail tailed tailing tailor tailors tails take taken taker takers takes taking tale talent talents
tales talk talked talker talkers talking talks tall taller tallest talon talons tam tame tamed tamer
tames tamest taming tamp tan tandem tang tangle tangled tangles tangling tango tangos tangs tank
tanks tanned tanning tans tap tape taped tapes taping tapped tapping taps tar tare tares target tarp
tarps tart tarter tartest tarts task tasks tassel taste tasted tastes tasting tasty tat tatter
tatters tattle tattled tattles tattling tattoo taught taunt taunted taunting taunts taut tavern
taverns tawny tax taxed taxes taxi taxing taxis tea teach teacher teachers teaches teaching teak
teal teals team teamed teaming teams teapot teapots tear tearing tears teas tease teased teaser
teasers teases teasing tedium tee teem teemed teeming teems teen teens teeny tees teeter teetered
teeters teeth teethe teethed teethes teething tell teller tellers telling tells temper temple
temples tempo tempos tempt tempted tempting tempts ten tenant tenants tend tended tender tending
tends tenet tenets tennis tenor tenors tens tense tensed tenser tenses tensest tensing tent tenth
tents tenure tepid term terms tern terns terrain terse test tested tester testers testing tests
testy tether tethered tethers text texts than thank thanked thanking thanks that thaw thawed thawing
thaws the theater theaters theatre thee theft their theirs them theme themes then there these thesis
they thick thicker thickest thief thigh thighs thin thing things think thinking thinks third thirst
thirteen thirty this thorn thorns those thou though thought thousand thread threaded threads three
threw thrill throat throats throne thrones through throw throwing thrown throws thud thudded
thudding thuds thug thugs thumb thumbs thunder thus thy tiara tiaras tic tick ticked ticket tickets
ticking tickle tickled tickles tickling ticks tics tidal tidbit tidbits tide tides tidied tidier
tidies tidiest tidy tidying tie tied tier tiers ties tiff tiger tigers tight tighter tightest tike
tikes tile tiled tiles tiling till tilt tilted tilting tilts timber timbers time timed timer timers
times timid timing tin tine tines tinge tinier tiniest tinker tinkered tinkers tinny tins tinsel
tint tinted tinting tints tiny tip tipped tipping tips tipsy tiptoe tiptoed tiptoes tire tired tires
tiring tissue titan titans tithe tithes title titled titles titling titter to toad toads toast
toasted toasting toasts today toe toed toeing toes toffee toffees tofu toga togas together toil
toiled toiling toils token tokens told toll tolled tolling tolls tomato tomb tombs tome tomes
tomorrow ton
tone toned toner toners tones tongue tongues tonic tonics toning tons too took tool tools toot
tooted tooth tooting toots top topic topics topped topping tops torch torches tore torn tort torts
toss tossed tosses tossing tot total totaled totaling totally totals tote toted totem totems totes
toting tots totter tottered totters touch touched touches touching tough tougher toughest tour
toured touring tours tow toward towed towel towels tower towers towing town towns tows toy toys
trace traced tracer tracers traces tracing track tracked tracking tracks tract tracts trade traded
trader traders trades trading trail trailed trailing trails train trained trainer trainers training
trains trait traits tram trams trap trapped trapping traps travel traveled travels tray trays tread
treading treads treat treated treaties treating treats treaty treble tree trees trek trekked
trekking treks trench trenches trend trended trending trends trial trials tribe tribes tribute trick
tricked tricking tricks tricky tried tries trim trimmed trimming trims trio trios trip triple
tripped tripping trips trivia trod troll trolls troop troops tropic trot trots trotted trotting
trouble troupe troupes trout trouts truce truces truck trucks true truer truest trumpet trumpets
trunk trunks trust trusted trusting trusts truth truths try trying tub tuba tubas tube tubes tubs
tuck tucked tucking tucks tuft tufts tug tugged tugging tugs tulip tulips tumble tumbled tumbles
tumbling tuna tunas tune tuned tuner tuners tunes tuning tunnel tunnels tureen tureens turf turfs
turkey turkeys turn turned turning turnip turnips turns turtle turtles tusk tusks tutor tutors tutti
tutu tutus tux tuxedo tuxedos twang tweak tweaks twee tweed tweeds tweet tweeted tweeting tweets
twelve twenty twice twig twigs twin twine twines twins twirl twirled twirling twirls twist twisted
twisting twists twit twits two tying type typed types typing tyrant tyrants

udder udders ugh uglier ugliest ugly um umbrella ump unable uncle uncles under undo undue uneasy
unfit union unions unique unit unite united unites uniting units unity unless unlike unlock unlocked
unlocks unmet unreal unrest unseat unseated unseats unseen unset unsure untidy untie untied unties
until unto untying unusual up update upon upper upset upsets uptown urban urge urged urgent urges
urging urn urns us use used useful user users uses usher ushered ushering ushers using usual usually
utmost utter uttered uttering utters

vague vain vainer vainest valid valley valleys value valued values valuing valve valves vamp vamps
van vane vanes vanish vanished vanishes vanity vans varied varies various vary varying vase vases
vast vaster vastest vat vats vault vaults veer veered veering veers vegan veil veiled veiling veils
vein veins velvet vent vented venting vents venue venues verb verbs verse verses very vessel vessels
vest vests vet veto vets vex via vial vials vice vices video videos vie vied vies view viewed viewer
viewers viewing views vile viler vilest villa villas vim vine vines viola violas violet violin
violins virtue virus viruses visa visas vise vises visible vision visit visited visiting visits
vista vistas vital vivid vocal voice voices void volume volumes vote voted voter voters votes voting
vow vowed vowel vowels vowing vows vying

wad wade waded wades wading wads wafer wafers wag wage waged wages wagged wagging waging wagon
wagons wags waif waifs wail wailed wailing wails waist waists wait waited waiter waiters waiting
waits wake wakes waking walk walked walker walkers walking walks wall wallet wallets walls walnut
walnuts waltz waltzed waltzes waltzing wan wand wander wandered wanders wands wane waned wanes
waning want wanted wanting wants war ward warded warding wards ware wares warm warmed warmer warmest
warming warms warn warned warning warns wars wart warts wary was wash washed washes washing wasp
wasps waste wasted wastes wasting watch watched watches watching water watered watering waters wave
waved waver wavers waves waving wax waxed waxes waxing way ways we weak weaker weakest weal wealth
wean weaned weaning weans wear wearing wears weary weasel weasels weather weave weaver weavers
weaves weaving web webs wed wedded wedding weds wee weed weeded weeding weeds week weeks weep
weeping weeps weigh weighed weighing weighs weight weir weird weirder weirdest weirs welcome weld
welded
welding welds well wells welt wend went wept were west wet wets wetter whale whales what whatever
wheat
wheats whee wheel wheeled wheeling wheels when where whet whether whey which while whim whine whined
whines whining whip whipped whipping whips whir whirl whirled whirling whirls whisk whisked whisking
whisks whisper whispers whistle whistled whistles white whiter whitest whiz who whoa whole whom
whose why wick wicks wide wider widest widow widows width wield wielded wielding wields wife wig
wigs wild wilder wildest will willow willows wills wilt wilted wilting wilts wily wimp win wince
winced winces wincing wind winding window windows winds windy wine wined wines wing wings wining
wink winked winking winks winner winners winning wins winsome winter winters wipe wiped wipes wiping
wire wired wires wiring wiry wisdom wise wiser wisest wish wished wishes wishing wisp wit witch
witches with within without wits witty wizard wizards woe woes wok woke woken wolf woman womb women
won wonder wondered wonders woo wood wooden woods wooed woof wooing wool wools woos word words wore
work worked worker workers working works world worlds worm worms worn worried worries worry worrying
worse worst worth would wound wounded wounding wounds wove woven wow wrap wrapped wrapping wraps
wrath wreath wreaths wreck wrecked wrecking wrecks wren wrens wring wringing wrings wrist wrists
write writer writers writes writing written wrong wrote wry

yacht yachts yak yaks yam yams yank yanked yanking yanks yap yapped yapping yaps yard yards yarn
yarns yawn yawned yawning yawns yea year yearn yearned yearning yearns years yeast yell yelled
yelling yellow yells yelp yelped yelping yelps yen yens yep yes yet yeti yetis yield yielded
yielding yields yip yodel yodeled yodeling yodels yoga yoke yolk yolks yonder yore you young younger
youngest your yours yourself youth youths yuck yule yum yup

zany zap zapped zapping zaps zeal zebra zebras zen zenith zero zeros zest zinc zing zip zipped
zipping zips zone zones zoo zoom zoomed zooming zooms zoos
